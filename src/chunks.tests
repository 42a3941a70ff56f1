import system { FakeDisk }

with Fs, Disk, FileInfo, FileControl = FakeDisk.new()

fn chunks_of(bytes: [u8], size: Size) -> List<(Size, Text)> {
  Fs.files["text"] = copy bytes
  fold(
    "text",
    Cuts { size, ends: ascii_set(" \n") },
    () => List<(Size, Text)>(),
    (text, offset) => (offset, copy text),
    (edit chunks, take chunk, _) => chunks.push(chunk),
  )
}

table Part | written: Str {
  space    | " "
  line_end | "\n"
  letter   | "a"
  wide     | "猫"
}

test "the chunks make up the file, and only the last can end inside a word" (
  parts: List<Part>,
  size: u8,
) {
  text = parts.map(part => part.written).join("")
  var at = 0
  for (offset, chunk) in chunks_of(text, size % 12 + 1) {
    expect offset == at and text[at..].starts_with(chunk)
    at += chunk.size
    expect at == text.size or chunk.ends_with(" ") or chunk.ends_with("\n")
  }

  expect at == text.size
}

test "a word can be far longer than a chunk" {
  word = "x".repeat(5 * margin)
  expect chunks_of("a {word} b c", 100) == [(0, "a {word} "), (word.size + 3, "b c")]
}

test "a file that isn't UTF-8 is refused, wherever the bad byte is" {
  var bytes = copy "one two three four".bytes
  bytes[each(0..18)] = 0xff
  expect chunks_of(bytes, each(4, 100)) fails io.Error { reason: :not_utf8, .. }
}

test "a file that's rewritten meanwhile is read again" {
  Fs.files["text"] = copy "one two three".bytes
  rewritten = each("four five", "four five six seven")
  text = fold(
    "text",
    Cuts { size: 4, ends: ascii_set(" ") },
    () => {
      Fs.files["text"] = copy rewritten.bytes
      ""
    },
    (chunk, _) => copy chunk,
    (edit whole, take chunk, _) => whole.add(chunk),
  )

  expect text == rewritten
}

test "only a long file has a sample" {
  Fs.files["text"] = copy "ab猫 and then a lot more than that".bytes
  expect sample("text", 3) == "ab\u{fffd}"
  expect sample("text", 20) == "" and sample("missing", 3) == ""
}
