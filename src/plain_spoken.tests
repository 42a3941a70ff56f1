// A plain and slow way to give words their spoken forms, written from README.md's rules.
import ./plain_input

const small = "zero one two three four five six seven eight nine ten eleven twelve thirteen "
  + "fourteen fifteen sixteen seventeen eighteen nineteen"

const tens = "- - twenty thirty forty fifty sixty seventy eighty ninety"

fn nth(list: Str, index: Int) -> Text { list.words().get(index) else panic("the list has it") }

fn then(head: Str, rest: Int) -> Text {
  if rest == 0 { head } else { "{head} {count(rest)}" }
}

fn count(n: Int) -> Text {
  match n {
    0..=19 => nth(small, n)
    20..=99 => then(nth(tens, n / 10), n % 10)
    100..=999 => then("{count(n / 100)} hundred", n % 100)
    else => then("{count(n / 1000)} thousand", n % 1000)
  }
}

// Returns the words of the number that a key is, with spaces between them.
pub fn number_form(key: Str) -> Text? {
  n = try key.to_int()
  if "{n}" != key or n < 0 or n > 999_999 { return none }
  if n < 1100 or n > 1999 { return count(n) }
  match n % 100 {
    0 => "{count(n / 100)} hundred"
    1..=9 => "{count(n / 100)} oh {count(n % 100)}"
    else => "{count(n / 100)} {count(n % 100)}"
  }
}

data Entry { line: Size, key: Text, form: List<Text> }

fn keys(text: Str) -> List<Text> {
  plain_input.split(text).map(word => plain_input.key(word.text))
}

fn entries(list: Str) -> List<Entry> {
  var found = List<Entry>()
  for index, line in list.split('\n').list() {
    [left, right] = line.split('=').map(side => keys(side)) else continue
    if left.size == 1 and right.size > 0 and line.count("#") + line.count("//") == 0 {
      found.push(Entry { line: index + 1, key: left[0], form: right })
    }
  }

  found
}

// Returns the keys of a word's spoken form, if it has one.
fn form(key: Str, list: Str, with_numbers: Bool) -> List<Text>? {
  if entries(list).first_where(entry => entry.key == key) is some(entry) { return entry.form }
  if with_numbers { keys(try number_form(key)) } else { none }
}

// Returns the keys of the words that a word is spoken as.
pub fn say(word: Str, list: Str, with_numbers: Bool) -> List<Text> {
  key = plain_input.key(word)
  form(key, list, with_numbers) else [key]
}

pub fn bad_lines(list: Str, with_numbers: Bool) -> List<Size> {
  (all, number_words) = (entries(list), keys("{small} {tens} hundred thousand oh"))
  var bad = List<Size>()
  for index, line in list.trim_prefix("\u{feff}").split('\n').list() {
    is_bad = if all.first_where(entry => entry.line == index + 1) is some(entry) {
      all.any(other => other.line < entry.line and other.key == entry.key)
        or entry.form.any(key => form(key, list, with_numbers) is not none)
        or (with_numbers and number_words.has(entry.key))
    } else {
      not line.is_blank()
    }

    if is_bad { bad.push(index + 1) }
  }

  bad
}
