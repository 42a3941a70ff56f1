import ./plain_spoken

fn said(key: Str) -> Text? {
  of_key(Key.of(key)).map(number => say(number).map(word => word.name).join(" "))
}

test said {
  "0"                => "zero"
  "13"               => "thirteen"
  "40"               => "forty"
  "105"              => "one hundred five"
  "1000"             => "one thousand"
  "1099"             => "one thousand ninety nine"
  "1100"             => "eleven hundred"
  "1905"             => "nineteen oh five"
  "1910"             => "nineteen ten"
  "1999"             => "nineteen ninety nine"
  "2000"             => "two thousand"
  "101984"           => "one hundred one thousand nine hundred eighty four"
  "999999"           => "nine hundred ninety nine thousand nine hundred ninety nine"
  "1000000"          => none
  "1234567812345678" => none
  "00"               => none
  "007"              => none
  "3.5"              => none
  "21st"             => none
  ""                 => none
}

test "a key that's too long is no number" { expect of_key(Key.too_long()) is none }

// A number is said in two halves, so this has each half with each kind of the other.
test "numbers are said as in the plain version" {
  for n in 0..3000 { expect said("{n}") == plain_spoken.number_form("{n}") }
  for thousands in 0..=1000 {
    for rest in [0, 5, 13, 40, 100, 984] {
      key = "{1000 * thousands + rest}"
      expect said(key) == plain_spoken.number_form(key)
    }
  }
}

table Piece | written: Str {
  zero      | "0"
  one       | "1"
  digits    | "984"
  point     | "."
  letter    | "e"
  sign      | "+"
  lower     | "_"
}

test "a key is a number just if the plain version says so" (pieces: List<Piece>) {
  key = pieces.first_items(5).map(piece => piece.written).join("")
  expect said(key) == plain_spoken.number_form(key)
}
