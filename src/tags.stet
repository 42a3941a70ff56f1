// Finds a recognizer's tags, such as <sil> and [music], in the text of a transcript's line.
must only panic explicitly

const openers = ascii_set("<[")

// Reads one line of `text` from left to right, and has got as far as `at`. It knows the line's last
// `>` and `]`, if any, so that it needn't search to the end again for each bracket that isn't
// closed.
pub type Tags { pub readonly text: [u8], at: Size, last_angle: Int?, last_square: Int? }

pub fn Tags.new(text: [u8], start: Size, end: Size) -> Tags {
  require start <= end <= text.size

  line = text[start..end]
  Tags {
    text,
    at: start,
    last_angle: line.find_last('>').map(place => start + place),
    last_square: line.find_last(']').map(place => start + place),
  }
}

// Returns true if the word that starts at `place` is in a tag other than `unk`. Words have to be
// asked about in order.
pub fn Tags.is_in_tag(edit self, place: Size) -> Bool {
  require place <= @text.size

  while @at < place {
    @at += @text[@at..place].find_in_or_end(openers)
    if @at == place { break }
    @at += if @tag_at(@at) is some(tag) and not is_unknown_word(tag) { tag.size } else { 1 }
  }

  @at > place
}

// Returns the tag that a bracket opens, if it's closed.
fn Tags.tag_at(self, open: Size) -> [u8]? {
  require open < @text.size

  (closer, last) = if @text[open] == '<' { (u8('>'), @last_angle) } else { (u8(']'), @last_square) }
  last_closer = try last
  if last_closer < open { return none }
  rest = @text[open..]
  rest[..=rest.find(closer) else panic("the line closes this bracket")]
}

// This one stands for a word that the recognizer couldn't make out.
fn is_unknown_word(tag: [u8]) -> Bool {
  tag.equals_no_case_ascii("<unk>") or tag.equals_no_case_ascii("[unk]")
}
