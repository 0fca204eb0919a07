fn split(name: Str) -> Text { of(name).list().join(" ") }

test "a name breaks at underscores, at capitals and around digits" {
  expect split("userName") == "user Name"
  expect split("__user_name") == "_ _ user _ name"
  expect split("USER_NAME") == "USER _ NAME"
  expect split("utf8To16BE") == "utf 8 To 16 BE"
  expect split("username") == "username"
  expect split("") == ""
}

test "a run of capitals leaves its last one to the next word" {
  expect split("HTTPServer") == "HTTP Server"
  expect split("parseHTTP") == "parse HTTP"
  expect split("isAFile") == "is A File"
}

test "letters of any script are letters" {
  expect split("größeÄnderung") == "größe Änderung"
  expect split("имяФайла") == "имя Файла"
  expect split("名前_नाम") == "名前 _ नाम"
  expect folded("ΟΔΟΣ") == folded("οδος")
}

test "what counts as a name" {
  expect ["a", "_", "x1", "é"].all(text => is_name(text))
  expect not ["", "1x", "a-b", "a b", "a…"].any(text => is_name(text))
}

test "the pieces add up to the name" (name: Text) { expect of(name).list().join("") == name }

// Folded words are written into proposed rules, which have to read back as the same words.
test "a folded letter is a small letter, and folds to itself" {
  for code in 0..0x20000 {
    char = Char.of(u32(code)) else continue
    if kind_of(char) is :capital | :small {
      expect kind_of(fold(char)) is :small and fold(fold(char)) == fold(char)
    }
  }
}

test "words are the same whatever their case" {
  expect is_same_word("Größe", "GRÖẞE") and hash_word(0, "Größe") == hash_word(0, "GRÖẞE")
  expect not is_same_word("name", "names") and not is_same_word("names", "name")
  expect not is_same_word("name", "same")
}
