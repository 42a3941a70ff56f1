// Writes a series of nearby numbers in decimal. Only their last four digits are worked out each
// time.

// No number takes more, and a write may spoil this many bytes.
pub const max_size = 20

// `leading` has the first `size` digits of every number from `low` up to `low + 10_000`.
pub type Decimals { low: Int = -10_000, leading: [u8; 16] = [0; 16], size: LeadingSize = 0 }

type LeadingSize = Size where it <= 16

pub fn Decimals.new() -> Decimals { Decimals {} }

const digit_pairs: [u16; 100] = two_digits()

fn two_digits() -> [u16; 100] {
  var pairs = [u16(0); 100]
  for n in 0..100 { pairs[n] = u16(('0' + n / 10) + 0x100 * ('0' + n % 10)) }
  pairs
}

// Writes a number at `at`, and returns where it ends.
pub inline fn Decimals.write(edit self, number: Size, edit out: [u8], at: Size) -> Size {
  require at + max_size <= out.size

  if not (0 <= number - @low < 10_000) {
    if number < 10_000 { return at + write_small(number, edit out[at..at + max_size]) }
    self = Decimals.near(number)
  }

  rest = number - @low
  out[at..at + 16].copy_from(@leading)
  out.store_le16(at + @size, digit_pairs[rest / 100])
  out.store_le16(at + @size + 2, digit_pairs[rest % 100])
  at + @size + 4
}

fn Decimals.near(number: Size) -> Decimals {
  var leading = [u8(0); 16]
  size = write_small(number / 10_000, edit leading)
  Decimals { low: number - number % 10_000, leading, size }
}

// Writes a digit at a time, and returns how many there are.
fn write_small(number: Size, edit out: [u8]) -> LeadingSize {
  size = u64(max(number, 1)).ilog10() + 1
  var rest = number
  for i in reverse 0..size {
    out[i] = u8('0' + rest % 10)
    rest /= 10
  }

  size
}
