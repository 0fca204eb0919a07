import ./name_map { NameMap, most_in_stretch }

// Remembers the first name, and returns which of the names are then missed.
fn missed_after_first(text: Str, visit: u32) -> List<u8> {
  var map = NameMap.new(), recent = Recent.new(), all = List<Offset>.filled(most_in_stretch, 0)
  map.draw(text, :unknown)
  stretch = map.stretch(text.bytes, 0)
  count = stretch.list_starts(edit all)
  recent.remember(stretch, all[0], 1, 7)
  var spellings = List<u32>.filled(count, 0), missed = [u8(0); most_at_once]
  missed_count = recent.recall(stretch, all[..count], visit, edit spellings, edit missed)
  for index, spelling in spellings {
    expect spelling == 7 or missed[..missed_count].has(u8(index))
  }

  copy missed[..missed_count]
}

test "a short name is recalled, and not one that's longer or differs at its end" {
  name = "n".repeat(each(1, 8, 9, 16))
  expect missed_after_first("{name} {name}n {name[1..]}m {name}", 1) == [1, 2]
}

test "a long name is never recalled, and nor is one from another visit" {
  name = "n".repeat(each(17, 56, 64, 70))
  expect missed_after_first("{name} {name}", 1) == [0, 1]
  expect missed_after_first("n n", 2) == [0, 1]
}
