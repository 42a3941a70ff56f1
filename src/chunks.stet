// Reads a text file on every core, a chunk at a time, so that it's never in memory all at once.
import cores
import io

// A chunk has about `size` bytes, and goes on from there until it ends with one of `ends`.
pub data Cuts { size: Size where it > 0, ends: AsciiSet }

// Passes `scan` each chunk and its offset in the file, and passes `add` the results in order.
// With the first comes how many such chunks would fill the file, to make room for, and then 1.
pub fn fold<S: Owned + Copy, R: Owned + Copy>(
  path: Path,
  cuts: Cuts,
  initial: fn() -> S,
  scan: concurrent fn(Str, Size) -> R,
  add: concurrent fn(edit S, take R, Size),
) -> S {
  if io.stat(path) is some(stat) and stat.kind == :file and stat.size > cuts.size {
    if fold_file(path, cuts, initial, scan, add) is some(result) { return result }
  }

  // A pipe can only be read in order. And `io.read` knows what to do about a file that's changing.
  bytes = io.read(path)
  fold_by(path, bytes.size, (start, end) => copy bytes[start..end], cuts, initial, scan, add)
}

// Returns how many words to expect in `count` chunks that are like one. Far too much room isn't
// free, since a long list gets its memory 2 MB at a time.
pub fn room_for(count: Size, words_in_one: Size) -> Size {
  words_in_one + (count - 1) * words_in_one * 9 / 8
}

// Returns the start of a file that's several times as long, and otherwise nothing. That includes a
// file that can't be read, which is left for `fold` to report.
pub fn sample(path: Path, size: Size) -> Text {
  {
    stat = io.stat(path) else return ""
    if stat.kind != :file or stat.size / 8 < size { return "" }
    (io.open(path).read_exact(0, size) else return "").into_text_lossy()
  } catch _ {
    ""
  }
}

// Returns none if the file changed while it was being read.
fn fold_file<S: Owned + Copy, R: Owned + Copy>(
  path: Path,
  cuts: Cuts,
  initial: fn() -> S,
  scan: concurrent fn(Str, Size) -> R,
  add: concurrent fn(edit S, take R, Size),
) -> S? {
  file = io.open(path)
  file.fail_if_changed(() => {
    fold_by(
      path,
      file.size(),
      (start, end) => file.read_exact(start, end - start) else fail file.error(:changed),
      cuts,
      initial,
      scan,
      add,
    )
  }) catch io.Error { reason: :changed, .. } {
    return none
  }
}

// This much is read past a chunk's size at first, to find its end.
const margin = 256

fn fold_by<S: Owned + Copy, R: Owned + Copy>(
  path: Path,
  size: Size,
  read_range: concurrent fn(Size, Size) -> List<u8> fails io.Error,
  cuts: Cuts,
  initial: fn() -> S,
  scan: concurrent fn(Str, Size) -> R,
  add: concurrent fn(edit S, take R, Size),
) -> S {
  starts = List.filled_by(size.ceil_div(cuts.size), k => k * cuts.size)
  cores.fold(
    starts,
    :in_order,
    initial(),
    start => {
      // Each cut is after the first end at or past a multiple of the size.
      var bytes = read_range(start, min(start + cuts.size + margin, size))
      own = bytes.first_items(cuts.size)
      first = if start == 0 { 0 } else { (own.find_in(cuts.ends) else return none) + 1 }
      var last = own.size
      loop {
        last += bytes[last..].find_in_or_end(cuts.ends)
        if last < bytes.size or start + last == size { break }
        bytes.append(read_range(start + last, min(start + 2 * last, size)))
      }

      text = bytes[first..min(last + 1, bytes.size)].utf8() else fail io.error(path, :not_utf8)
      some((scan(text, start + first), if start == 0 { size.ceil_div(text.size) } else { 1 }))
    },
    (edit total, take scanned) => {
      if take scanned is some((result, room)) { add(edit total, result, room) }
    },
  )
}
