// A list of numbers that takes two bytes for each, as long as they mostly rise by small steps.

// The numbers from index `first` on are stored as what they add to `base`.
data Block { first: Size, base: Size }

const max_step = 0xffff

// `base` is the last block's.
pub type Packed { steps: List<u16>, blocks: List<Block>, base: Size }

pub fn Packed.new() -> Packed {
  Packed { steps: [], blocks: [Block { first: 0, base: 0 }], base: 0 }
}

pub fn Packed.size(self) -> Size { @steps.size }

pub fn Packed.reserve(edit self, more: Size) { @steps.reserve(more) }

pub inline fn Packed.push(edit self, number: Size) {
  if not (0 <= number - @base <= max_step) { @start_block(@steps.size, number) }
  @steps.push(u16(number - @base))
}

fn Packed.start_block(edit self, first: Size, base: Size) {
  @blocks.push(Block { first, base })
  @base = base
}

pub fn Packed.append(edit self, more: Packed) {
  for block in more.blocks { @start_block(@steps.size + block.first, block.base) }
  @steps.extend(more.steps)
}

fn Packed.block_of(self, index: Size) -> Size {
  @blocks.partition_point(block => block.first <= index) - 1
}

pub fn Packed.at(self, index: Size) -> Size {
  require index < @size()

  @blocks[@block_of(index)].base + @steps[index]
}

// Returns the numbers from index `start` up to `end`.
pub simd fn Packed.unpack(self, start: Size, end: Size) -> List<Int> {
  require start <= end <= @size()

  var numbers = List<Int>(), block = @block_of(start)
  numbers.reserve(end - start)
  while start + numbers.size < end {
    (base, block_end) = (@blocks[block].base, min(@blocks.get(block + 1)?.first else end, end))
    for step in @steps[start + numbers.size..block_end] { numbers.push(base + step) }
    block += 1
  }

  numbers
}
