// With so few hashes, most keys collide, and some searches wrap around the end of the table.
test "keys with the same hash are kept apart" (keys: List<u8>, hashes: [u64; 2]) {
  var table = FlatTable.new(keys.size)
  for position, key in keys {
    hash = hashes[key % 2]
    first = try keys.find(key)
    earlier = table.find(hash, stored => keys[stored] == key)
    expect earlier == if first < position { some(first) } else { none }
    expect table.find_or_add(hash, position, stored => keys[stored] == key) == first
  }
}

test "a search wraps around from the last slot to the first" {
  var table = FlatTable.new(8)
  for position in 0..8 { _ = table.find_or_add(u64.max_value(), position, _ => false) }

  expect table.room == 0
  expect table.find(u64.max_value(), stored => stored == 7) == 7
  expect table.find(u64.max_value(), _ => false) is none
}
