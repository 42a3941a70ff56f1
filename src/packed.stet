// A list of numbers that takes two bytes for each, as long as they mostly rise by small steps.

// The numbers from index `first` on are stored as what they add to `base`.
data Block { first: Size, base: Size }

const max_step = 0xffff

// `base` is the last block's, and `numbers` is the plain list, for claims.
pub type Packed {
  steps: List<u16>,
  blocks: List<Block>,
  base: Size,
  pub readonly numbers: ProofOnly<List<Size>>,
}
  claim @blocks.size > 0 and @blocks[0].first == 0 and @blocks[@blocks.size - 1].base == @base
  claim every block in @blocks { block.first <= @steps.size }
  claim every i in 0..@blocks.size {
    every j in i..@blocks.size { @blocks[i].first <= @blocks[j].first }
  }
  claim @numbers.size == @steps.size and every k, block in @blocks {
    every i in block.first..(@blocks.get(k + 1)?.first else @steps.size) {
      @numbers[i] == block.base + @steps[i]
    }
  }

pub fn Packed.new() -> Packed {
  claim result.numbers.size == 0

  Packed { steps: [], blocks: [Block { first: 0, base: 0 }], base: 0, numbers: proof_only([]) }
}

pub fn Packed.size(self) -> Size {
  claim result == @numbers.size

  @steps.size
}

pub fn Packed.reserve(edit self, more: Size) {
  claim @numbers == old @numbers

  @steps.reserve(more)
}

pub inline fn Packed.push(edit self, number: Size) {
  claim @numbers == old @numbers + [number]

  if not (0 <= number - @base <= max_step) { @start_block(number) }
  @steps.push(u16(number - @base))
  @numbers = proof_only(@numbers + [number])
}

fn Packed.start_block(edit self, base: Size) {
  claim @numbers == old @numbers and @base == base

  @blocks.push(Block { first: @steps.size, base })
  @base = base
}

pub fn Packed.append(edit self, more: Packed) {
  claim @numbers == old @numbers + more.numbers

  shift = @steps.size
  @blocks.append(more.blocks.map(block => Block { first: shift + block.first, base: block.base }))
  @base = more.base
  @steps.extend(more.steps)
  @numbers = proof_only(@numbers + more.numbers)
}

fn Packed.block_of(self, index: Size) -> Size {
  claim result < @blocks.size and @blocks[result].first <= index
  claim result + 1 == @blocks.size or index < @blocks[result + 1].first

  @blocks.partition_point(block => block.first <= index) - 1
}

pub fn Packed.at(self, index: Size) -> Int {
  require index < @size()
  claim result == @numbers[index]

  @blocks[@block_of(index)].base + @steps[index]
}

// Returns the numbers from index `start` up to `end`.
pub simd fn Packed.unpack(self, start: Size, end: Size) -> List<Int> {
  require start <= end <= @size()
  claim result.size == end - start
  claim every i, number in result { number == @numbers[start + i] }

  var numbers = List<Int>(), block = @block_of(start)
  numbers.reserve(end - start)
  while start + numbers.size < end {
    invariant every i, number in numbers { number == @numbers[start + i] }
    invariant start + numbers.size == end
      or (block < @blocks.size and @blocks[block].first <= start + numbers.size)

    (base, block_end) = (@blocks[block].base, min(@blocks.get(block + 1)?.first else end, end))
    from = start + numbers.size
    for step in @steps[from..block_end] { numbers.push(base + step) }

    block += 1
  }

  numbers
}
