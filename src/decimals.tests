type Change = step(i16) | jump(Size) | near_power_of_ten(u8, i8)

test "it writes each number as a string does" (changes: List<Change>) {
  var decimals = Decimals.new(), number = 0
  for change in changes {
    moved = match change {
      :step(by) => number + by
      :jump(to) => to
      :near_power_of_ten(power, by) => Int(10).pow(power % 17) + by % 2
    }

    number = moved.clamp(0, 1 << 56)
    var out = List<u8>.filled(1 + max_size, '=')
    end = decimals.write(number, edit out, 1)
    expect out[..end] == "={number}".bytes
  }
}
