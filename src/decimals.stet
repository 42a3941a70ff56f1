// Writes a series of nearby numbers in decimal. Only their last four digits are worked out each
// time.

// No number takes more, and a write may spoil this many bytes.
pub const max_size = 20

// `leading` has the first `size` digits of every number from `low` up to `low + 10_000`.
pub type Decimals { low: Int = -10_000, leading: [u8; 16] = [0; 16], size: LeadingSize = 0 }
  claim @low == -10_000
    or (@low >= 10_000 and @low % 10_000 == 0 and @leading[..@size] == decimal(@low / 10_000))

type LeadingSize = Size where it <= 16

pub fn Decimals.new() -> Decimals { Decimals {} }

const digit_pairs: [u16; 100] = two_digits()

fn two_digits() -> [u16; 100] {
  var pairs = [u16(0); 100]
  for n in 0..100 { pairs[n] = u16(('0' + n / 10) + 0x100 * ('0' + n % 10)) }
  pairs
}

// Writes a number at `at`, and returns where it ends.
pub inline fn Decimals.write(edit self, number: Size, edit out: [u8], at: Size) -> Size {
  require at + max_size <= out.size
  claim result <= at + max_size and out[..result] == (old out)[..at] + decimal(number)

  if not (0 <= number - @low < 10_000) {
    if number < 10_000 { return at + write_small(number, edit out[at..at + max_size]) }
    self = Decimals.near(number)
  }

  rest = number - @low
  out[at..at + 16].copy_from(@leading)
  out.store_le16(at + @size, pair_of(rest / 100))
  out.store_le16(at + @size + 2, pair_of(rest % 100))
  proof last_four_digits(@low / 10_000, rest / 100, rest % 100)
  at + @size + 4
}

inline fn pair_of(n: Int) -> u16 {
  require 0 <= n < 100
  claim result % 0x100 == '0' + n / 10 and result / 0x100 == '0' + n % 10

  digit_pairs[n]
}

proof fn last_four_digits(leading: Int, high: Int, low: Int) {
  require leading > 0, 0 <= high < 100, 0 <= low < 100
  claim decimal(10_000 * leading + 100 * high + low)
    == decimal(leading)
      + [u8('0' + high / 10), u8('0' + high % 10), u8('0' + low / 10), u8('0' + low % 10)]
}

fn Decimals.near(number: Size) -> Decimals {
  require number >= 10_000
  claim result.low == number - number % 10_000

  var leading = [u8(0); 16]
  size = write_small(number / 10_000, edit leading)
  Decimals { low: number - number % 10_000, leading, size }
}

// Writes a digit at a time, and returns how many there are.
fn write_small(number: Size, edit out: [u8]) -> LeadingSize {
  claim result <= out.size and out[..result] == decimal(number)

  size = digits_in(number)
  edit digits = out[..size]
  var rest = number
  for i in reverse 0..size {
    invariant decimal(number) == (if i == 0 { [] } else { decimal(rest) }) + digits[i..]

    digits[i] = u8('0' + rest % 10)
    rest /= 10
  }

  size
}

fn digits_in(number: Size) -> Size {
  claim result == decimal(number).size

  var count: Size = 1, rest = number
  while rest >= 10 { (count, rest) = (count + 1, rest / 10) }

  count
}
