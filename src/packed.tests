type Change = rise(u16) | rise_to_limit | rise_past_limit | jump(Size) | start_part

test "it holds what a plain list does" (changes: List<Change>, from: u8, count: u8) {
  var whole = Packed.new(), part = Packed.new(), plain = List<Int>(), number = 0
  for change in changes {
    match change {
      :rise(step) => number += step
      :rise_to_limit => number = part.base + max_step
      :rise_past_limit => number = part.base + max_step + 1
      :jump(to) => number = to / 2
      :start_part => {
        whole.append(replace(edit part, Packed.new()))
        continue
      }
    }

    part.push(number)
    plain.push(number)
  }

  whole.append(part)
  whole.push(number)
  plain.push(number)
  expect List.filled_by(whole.size(), i => whole.at(i)) == plain
  start = Int(from) % (plain.size + 1)
  end = min(start + count, plain.size)
  expect whole.unpack(start, end) == plain[start..end]
}

test "numbers that rise slowly need few blocks" {
  var packed = Packed.new()
  for i in 0..1000 { packed.push(400 * i) }
  expect packed.blocks.size == 7
}
