// Gives words their spoken forms, from the user's list and from the rule for numbers.
import ./alignment { WordId }
import ./numbers { NumberWord }
import ./vocabulary { Key, Vocabulary, not_in_book }
import ./words

pub table Problem | message: Str {
  comment         | "a list can't have a comment, or any # or //"
  equals_signs    | "expected WORD = WORDS, with exactly one ="
  left_side       | "expected exactly one word before the ="
  right_side      | "expected at least one word after the ="
  repeated        | "the word before the = has an entry already"
  chained         | "a word after the = has a spoken form of its own"
  number_word     | "the word before the = is one that numbers are spoken with"
}

pub data BadEntry { line: Size, problem: Problem }

data Entry { line: Size, form: List<WordId> }

// `vocabulary` has every word of the list and of the numbers, and the book's has to start from it.
// `number_ids` has each NumberWord's id, or is empty if numbers get no forms.
pub type Forms {
  pub readonly vocabulary: Vocabulary,
  entries: Map<WordId, Entry>,
  number_ids: List<WordId>,
}
  claim every id in @number_ids { id != not_in_book }
  claim @number_ids.size == 0 or @number_ids.size == NumberWord.all.size
  claim every _, entry in @entries {
    entry.form.size > 0 and every id in entry.form { id != not_in_book }
  }

// The words that a word is spoken as.
pub spec fn Forms.spoken(self, id: WordId, key: Key) -> [WordId] {
  claim result.size > 0
  claim id == not_in_book or every each in result { each != not_in_book }

  if @entries.get(id) is some(entry) { return entry.form }
  if @number_ids.size > 0 and numbers.of_key(key) is some(number) {
    return numbers.spoken(number).map(word => @number_ids[Int(word)])
  }

  [id]
}

pub fn parse(list: Str, with_numbers: Bool) -> Forms {
  var known = Vocabulary.new(), entries = Map<WordId, Entry>(), number_ids = List<WordId>()
  if with_numbers {
    for word in NumberWord.all { number_ids.push(add_to_vocabulary(word.name, edit known)[0]) }
  }

  for index, text in list.lines() {
    // A byte-order mark counts as blank, and is no part of a word.
    if text.is_blank() { continue }
    line = index + 1
    (word, form) = parse_entry(text, edit known) catch problem { fail BadEntry { line, problem } }
    if entries.has(word) { fail BadEntry { line, problem: :repeated } }
    if number_ids.has(word) { fail BadEntry { line, problem: :number_word } }
    entries[word] = Entry { line, form }
  }

  forms = Forms { vocabulary: known, entries, number_ids }
  for _, entry in forms.entries {
    if entry.form.any(id => forms.of(id, forms.vocabulary.key(id)) is not none) {
      fail BadEntry { line: entry.line, problem: :chained }
    }
  }

  forms
}

fn parse_entry(line: Str, edit known: Vocabulary) -> (WordId, List<WordId>) {
  claim if succeeds {
    result.1.size > 0 and every id in result.1 { id != not_in_book }
  }

  if line.has('#') or line.contains("//") { fail Problem.comment }
  (left, some(right)) = line.cut('=') else fail Problem.equals_signs
  if right.has('=') { fail Problem.equals_signs }
  [word] = add_to_vocabulary(left, edit known) else fail Problem.left_side
  form = add_to_vocabulary(right, edit known)
  if form.is_empty() { fail Problem.right_side }
  (word, form)
}

// Returns the ids of a text's words.
fn add_to_vocabulary(text: Str, edit known: Vocabulary) -> List<WordId> {
  claim every id in result { id != not_in_book }

  var ids = List<WordId>()
  words.each_word(text, word => {
    is_long = word.key.is_too_long()
    ids.push(if is_long { known.add_long(word.long_key(text)) } else { known.add(word.key) })
  })

  ids
}

pub fn Forms.is_empty(self) -> Bool { @entries.is_empty() and @number_ids.is_empty() }

// Returns a word's spoken form, if it has one. It takes the key too, since a number may have no id.
pub fn Forms.of(self, id: WordId, key: Key) -> List<WordId>? {
  claim @spoken(id, key) == if result is some(form) { form } else { [id] }

  if @entries.get(id) is some(entry) { return entry.form }
  if @number_ids.is_empty() { return none }
  numbers.say(try numbers.of_key(key)).map(word => @number_ids[Int(word)])
}
