// Makes the parts of the report on every core, and writes them in order.
import cores
import io
import ./report { Report }

// A file's cache takes about a sixth less time to fill if each write is a multiple of this.
const block_size = 1 << 16

// `pending` is the start of a block, and `held` is the parts' passages, which come last.
type Writer { pending: List<u8> = [], held: List<u8> = [] }

// Fails if any of the output was lost.
pub fn print(result: Report) {
  io.with_stdout(add => {
    writer = cores.fold(
      result.parts(),
      :in_order,
      Writer {},
      ((first, end)) => (result.words(first, end), result.passages(first, end)),
      (edit so_far, take part) => {
        pass_blocks(edit so_far.pending, part.0, block_size, blocks => Stdout.write(blocks))
        so_far.held.extend(part.1)
      },
    )

    add(writer.pending)
    report.write_ending(writer.held, add)
  })
}

// Passes on the whole blocks of `pending` and then `text`, and leaves the rest in `pending`.
fn pass_blocks(edit pending: List<u8>, text: [u8], size: Size, write: fn([u8])) {
  require pending.size < size
  claim pending.size < size

  head = text.first_items(size - pending.size)
  pending.extend(head)
  if pending.size < size { return }
  write(pending)

  rest = text[head.size..]
  whole = rest.size - rest.size % size
  write(rest[..whole])
  pending.clear()
  pending.extend(rest[whole..])
}

test "only whole blocks are written, and no byte is lost" (texts: List<List<u8>>, small: u8) {
  size = small % 8 + 1
  var pending = List<u8>(), written = List<u8>()
  for text in texts {
    pass_blocks(edit pending, text, size, blocks => {
      expect blocks.size % size == 0
      written.extend(blocks)
    })
  }

  expect written + pending == texts.flatten()
}
