// A plain and slow way to give words their spoken forms, written from README.md's rules.

const small = "zero one two three four five six seven eight nine ten eleven twelve thirteen "
  + "fourteen fifteen sixteen seventeen eighteen nineteen"

const tens = "- - twenty thirty forty fifty sixty seventy eighty ninety"

fn nth(list: Str, index: Int) -> Text { list.words().get(index) else panic("the list has it") }

fn then(head: Str, rest: Int) -> Text {
  if rest == 0 { head } else { "{head} {count(rest)}" }
}

fn count(n: Int) -> Text {
  match n {
    0..=19 => nth(small, n)
    20..=99 => then(nth(tens, n / 10), n % 10)
    100..=999 => then("{count(n / 100)} hundred", n % 100)
    else => then("{count(n / 1000)} thousand", n % 1000)
  }
}

// Returns the words of the number that a key is, with spaces between them.
pub fn number_form(key: Str) -> Text? {
  n = try key.to_int()
  if "{n}" != key or n < 0 or n > 999_999 { return none }
  if n < 1100 or n > 1999 { return count(n) }
  match n % 100 {
    0 => "{count(n / 100)} hundred"
    1..=9 => "{count(n / 100)} oh {count(n % 100)}"
    else => "{count(n / 100)} {count(n % 100)}"
  }
}
