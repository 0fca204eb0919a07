test "packed numbers of every size read back" (low: u8) {
  numbers = List.filled_by(57, bits => max((1 << bits) - Int(low), 0))
  var packed = List<u8>.filled(8 * numbers.size, 0xff), end = 0, at = 0
  for number in numbers { end = pack(edit packed, end, number) }
  for number in numbers { expect unpack(packed, edit at) == number }
  expect at == end
}
