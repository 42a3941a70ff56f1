// Says whole numbers in English.
import ./vocabulary { Key }

pub type Number = Int where 0 <= it <= 999_999

// The words that numbers are spoken with. `add_below_hundred` relies on their order.
pub type NumberWord =
  | zero
  | one
  | two
  | three
  | four
  | five
  | six
  | seven
  | eight
  | nine
  | ten
  | eleven
  | twelve
  | thirteen
  | fourteen
  | fifteen
  | sixteen
  | seventeen
  | eighteen
  | nineteen
  | twenty
  | thirty
  | forty
  | fifty
  | sixty
  | seventy
  | eighty
  | ninety
  | hundred
  | thousand
  | oh

// Returns the number that a key is the digits of, unless they have a leading zero.
pub fn of_key(key: Key) -> Number? {
  bytes = key.low.le_bytes()
  if not bytes[0].is_digit() { return none }
  digits = bytes[..bytes.find_or_end(0)]
  if digits.size > 1 and digits[0] == '0' { return none }

  // A key that goes on past these eight bytes is too large, if it's a number at all.
  Number.of(try digits.parse_digits(10))
}

pub spec fn spoken(number: Number) -> [NumberWord] {
  claim result.size > 0

  if number < 1100 or number > 1999 { return counted(number) }
  (century, year) = (counted(number / 100), number % 100)
  if year == 0 { return century + [:hundred] }
  if year < 10 { century + [:oh] + counted(year) } else { century + counted(year) }
}

spec fn counted(number: Number) -> [NumberWord] {
  claim result.size > 0
  decreases number

  if number < 20 { return [NumberWord.all[number]] }
  if number < 100 {
    return [NumberWord.all[18 + number / 10]]
      + if number % 10 == 0 { [] } else { counted(number % 10) }
  }

  if number < 1000 {
    return counted(number / 100)
      + [:hundred]
      + if number % 100 == 0 { [] } else { counted(number % 100) }
  }

  counted(number / 1000)
    + [:thousand]
    + if number % 1000 == 0 { [] } else { counted(number % 1000) }
}

pub fn say(number: Number) -> List<NumberWord> {
  claim result == spoken(number)

  if number == 0 { return [:zero] }
  var said = List<NumberWord>()
  if 1100 <= number <= 1999 {
    add_below_hundred(number / 100, edit said)
    if number % 100 < 10 {
      said.push(if number % 100 == 0 { :hundred } else { :oh })
    }

    add_below_hundred(number % 100, edit said)
  } else {
    add_below_thousand(number / 1000, edit said)
    if number >= 1000 { said.push(:thousand) }
    add_below_thousand(number % 1000, edit said)
  }

  said
}

// Adds nothing for 0.
fn add_below_thousand(number: Int, edit said: List<NumberWord>) {
  require 0 <= number < 1000
  claim said == old said + if number == 0 { [] } else { counted(number) }

  add_below_hundred(number / 100, edit said)
  if number >= 100 { said.push(:hundred) }
  add_below_hundred(number % 100, edit said)
}

// Adds nothing for 0.
fn add_below_hundred(number: Int, edit said: List<NumberWord>) {
  require 0 <= number < 100
  claim said == old said + if number == 0 { [] } else { counted(number) }

  if number >= 20 {
    said.push(NumberWord.all[Int(NumberWord.twenty) + number / 10 - 2])
  }

  rest = if number >= 20 { number % 10 } else { number }
  if rest > 0 { said.push(NumberWord.all[rest]) }
}
