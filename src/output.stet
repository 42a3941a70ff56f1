// Makes the parts of the report on every core, and writes them in order.
import cores
import io
import ./report { Report, write_ending }

// A file's cache takes about a sixth less time to fill if each write is a multiple of this.
const block_size = 1 << 16

// `pending` is the start of a block, and `passages` has those of all the parts, which come last.
// `given` is all of the parts' words so far, for claims.
type Writer {
  pending: List<u8> = [],
  passages: List<u8> = [],
  given: ProofOnly<List<u8>> = proof_only([]),
}
  claim @pending.size < block_size

// Fails if any of the output was lost.
pub fn print(report: Report) {
  io.with_stdout(add => {
    writer = write_parts(report)
    add(writer.pending)
    write_ending(writer.passages, add)
  })
}

// The writer is given a line for each word of the book, once and in order. A proof can't tell what
// order tasks write in, so that its writes keep that order is only tested.
fn write_parts(report: Report) -> Writer {
  claim result.given == report.opening() + report.lines(0, report.size())

  parts = report.parts()
  proof report.parts_join(parts)
  write_each(report, parts)
}

fn write_each(report: Report, parts: [(Size, Size)]) -> Writer {
  claim result.given == parts.flat_map(part => report.part_text(part.0, part.1))

  cores.fold(
    parts,
    :in_order,
    Writer {},
    ((first, end)) => (report.words(first, end), report.passages(first, end)),
    (edit writer, take part) => writer.add(part.0, part.1),
  )
}

fn Writer.add(edit self, words: [u8], passages: [u8]) {
  claim @given == old @given + words

  // It writes those very bytes, apart from the end that's left pending.
  claim io.printed() is some(out) and out + @pending == old @pending + words

  pass_blocks(edit @pending, words, block_size, blocks => Stdout.write(blocks))
  @passages.extend(passages)
  @given = proof_only(@given + words)
}

// Passes on the whole blocks of `pending` and then `text`, and leaves the rest in `pending`.
fn pass_blocks(edit pending: List<u8>, text: [u8], size: Size, write: fn([u8])) {
  require pending.size < size
  claim pending.size < size

  head = text.first_items(size - pending.size)
  pending.extend(head)
  if pending.size < size { return }
  write(pending)

  rest = text[head.size..]
  whole = rest.size - rest.size % size
  write(rest[..whole])
  pending.clear()
  pending.extend(rest[whole..])
}

test "only whole blocks are written, and no byte is lost" (texts: List<List<u8>>, small: u8) {
  size = small % 8 + 1
  var pending = List<u8>(), written = List<u8>()
  for text in texts {
    pass_blocks(edit pending, text, size, blocks => {
      expect blocks.size % size == 0
      written.extend(blocks)
    })
  }

  expect written + pending == texts.flatten()
}
