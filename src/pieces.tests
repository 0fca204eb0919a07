import ./model
import ./name_list { NameList }
import ./plain/samples

fn spaced(name: Str) -> Text { of(name).list().join(" ") }

test "a name breaks at underscores, at capitals and around digits" {
  expect spaced("userName") == "user Name"
  expect spaced("__user_name") == "_ _ user _ name"
  expect spaced("USER_NAME") == "USER _ NAME"
  expect spaced("utf8To16BE") == "utf 8 To 16 BE"
  expect spaced("username") == "username"
  expect spaced("") == ""
}

test "a run of capitals leaves its last one to the next word" {
  expect spaced("HTTPServer") == "HTTP Server"
  expect spaced("parseHTTP") == "parse HTTP"
  expect spaced("isAFile") == "is A File"
}

test "letters of any script are letters" {
  expect spaced("größeÄnderung") == "größe Änderung"
  expect spaced("имяФайла") == "имя Файла"
  expect spaced("名前_नाम") == "名前 _ नाम"
  expect folded("ΟΔΟΣ") == folded("οδος")
}

test "what counts as a name" {
  expect ["a", "_", "x1", "é"].all(text => is_name(text))
  expect not ["", "1x", "a-b", "a b", "a…"].any(text => is_name(text))
}

test "the pieces add up to the name" (name: Text) { expect of(name).list().join("") == name }

// Folded words are written into proposed rules, which have to read back as the same words.
test "a folded letter is a small letter, and folds to itself" {
  for code in 0..0x20000 {
    char = Char.of(u32(code)) else continue
    if kind_of(char) is :capital | :small {
      expect kind_of(fold(char)) is :small and fold(fold(char)) == fold(char)
    }
  }
}

test "splitting a name at once gives the same pieces" (
  parts: samples.Parts,
  tail: List<model.Part>,
) {
  name = samples.spelled(parts) + tail.map(part => part.text).join("")
  list = NameList.of([name, "next"])
  expect split(list.at(0)).map(piece => piece.text()) == of(name).list()
  expect split(list.at(0), with_underscores: false).map(piece => piece.text())
    == of(name).filter(piece => piece != "_")
}

test "so does a name that just fits a mask, or just doesn't" {
  name = "a".repeat(each(60..=63)) + each("B", "Bc", "_", "1")
  list = NameList.of([name])
  expect split(list.at(0)).map(piece => piece.text()) == of(name).list()
}
