import ./clashes

fn chosen(names: Str, source: Str = "") -> List<Text> {
  rules = Rules.parse(source)
  list = NameList.of(names.words().list())
  choose(list, clashes.find(list, rules), rules).pieces
}

test "a piece is chosen only if it saves an override" {
  expect chosen("user_name userName") == []
  expect chosen("user_name userName max_size maxSize") == ["_"]
  expect chosen("username userName UserName fileName FileName") == []
  expect chosen("userName UserName userId UserId") == ["User"]
}

test "a piece that a rule respells can be chosen" {
  expect chosen("cfg config cfgA configA", "word cfg = config") == ["cfg"]
}

test "a name with a rule of its own isn't helped by its pieces" {
  expect chosen("A a A_b a_b", "name A = a\nname a = a") == []
}

test "two pieces that only pay together are found" {
  expect chosen("a_b A_b a_B A_B") == ["A", "B"]
}

test "a piece that later choices made needless is dropped" {
  // The underscore separates four pairs, and is taken first. X and Y separate those and two more.
  names = "a_x aX b_x bX c_y cY d_y dY X1 x1 Y1 y1"
  expect chosen(names) == ["X", "Y"]
}
