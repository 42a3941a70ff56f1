// Makes the parts of the report on every core, and writes them in order.
import cores
import io
import ./report { Report }

// A file's cache takes about a sixth less time to fill if each write is a multiple of this.
const block_size = 1 << 16

// `pending` is the start of a block, and `held` is the parts' passages, which come last. `given` is
// all of the parts' words so far, for claims.
type Writer {
  pending: List<u8> = [],
  held: List<u8> = [],
  given: ProofOnly<List<u8>> = proof_only([]),
}
  claim @pending.size < block_size

// Fails if any of the output was lost.
pub fn print(whole: Report) {
  io.with_stdout(add => {
    writer = write_parts(whole)
    add(writer.pending)
    report.write_ending(writer.held, add)
  })
}

// The writer is given a line for each word of the book, once and in order. A proof can't tell what
// order tasks write in, so that its writes keep that order is only tested.
fn write_parts(whole: Report) -> Writer {
  claim result.given == whole.opening() + whole.lines(0, whole.size())

  parts = whole.parts()
  proof whole.parts_join(parts)
  write_each(whole, parts)
}

fn write_each(whole: Report, parts: [(Size, Size)]) -> Writer {
  claim result.given == parts.flat_map(part => whole.part_text(part.0, part.1))

  cores.fold(
    parts,
    :in_order,
    Writer {},
    ((first, end)) => (whole.words(first, end), whole.passages(first, end)),
    (edit writer, take part) => writer.add(part.0, part.1),
  )
}

fn Writer.add(edit self, words: [u8], passages: [u8]) {
  claim @given == old @given + words

  // It writes those very bytes, apart from the end that's left pending.
  claim io.printed() is some(out) and out + @pending == old @pending + words

  pass_blocks(edit @pending, words, block_size, blocks => Stdout.write(blocks))
  @held.extend(passages)
  @given = proof_only(@given + words)
}

// Passes on the whole blocks of `pending` and then `text`, and leaves the rest in `pending`.
fn pass_blocks(edit pending: List<u8>, text: [u8], size: Size, write: fn([u8])) {
  require pending.size < size
  claim pending.size < size

  head = text.first_items(size - pending.size)
  pending.extend(head)
  if pending.size < size { return }
  write(pending)

  rest = text[head.size..]
  whole = rest.size - rest.size % size
  write(rest[..whole])
  pending.clear()
  pending.extend(rest[whole..])
}

test "only whole blocks are written, and no byte is lost" (texts: List<List<u8>>, small: u8) {
  size = small % 8 + 1
  var pending = List<u8>(), written = List<u8>()
  for text in texts {
    pass_blocks(edit pending, text, size, blocks => {
      expect blocks.size % size == 0
      written.extend(blocks)
    })
  }

  expect written + pending == texts.flatten()
}
