test "packed numbers of every size read back" (low: u8, repeats: u8) {
  numbers = List.filled_by(61, bits => max((1 << bits) - Int(low), 0)).repeat(repeats % 8)
  var packed = Packed.new(), at: Size = 0
  for number in numbers { packed.push(number) }
  kept = packed.trimmed()
  for number in numbers { expect kept.next(edit at) == number }
  expect at == packed.end
}
