// Reads a printed report back. Its fields are spelled out here, apart from the program's types.
import json { Json }
import ./span { Millis }

pub data Word { text: Text, offset: Size, start_ms: Millis, end_ms: Millis, estimated: Bool }

pub type Kind = skipped | retake | extra | misheard

pub data Passage {
  kind: Kind,
  line: Size,
  first_word: Size,
  word_count: Size,
  start_ms: Millis,
  end_ms: Millis,
  book: Text,
  heard: Text,
}

pub data Report { score: Int, words: List<Word>, passages: List<Passage> }

Report is Json

pub fn decode(text: Str) -> Report { json.decode<Report>(text) }
