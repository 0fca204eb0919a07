import ./name_list { NameList }

// A name in a list is followed by other bytes, so it takes the fast paths that a lone one can't.
fn expect_alike(first: Str, second: Str, are_alike: Bool) {
  list = NameList.of([first, second])
  for one in [list.at(0), Name.of(first)] {
    for other in [list.at(1), Name.of(second)] {
      expect are_same(one, other) == are_alike and are_same(other, one) == are_alike
      expect (key(one) == key(other)) == are_alike
    }
  }
}

test "words are the same whatever their case" {
  expect_alike("Größe", "GRÖẞE", true)
  expect_alike("name", "names", false)
  expect_alike("name", "same", false)
  expect_alike("größe", "grüße", false)
}

test "a letter that's heard as an ASCII one matches it, anywhere in a word" {
  for size in 0..20 {
    start = "a".repeat(size)
    expect_alike("{start}k", "{start.upper_ascii()}K", true)
    expect_alike("{start}ks", "{start}\u{212a}\u{17f}", true)
    expect_alike("{start}k", "{start}j", false)
  }
}

test "only letters have a case, and a zero byte isn't the end of a word" {
  expect_alike("_", "\u{7f}", false)
  expect_alike("@[", "`\{", false)
  list = NameList.of(["a", "a\u{0}"])
  expect not are_same(list.at(0), list.at(1))
}
