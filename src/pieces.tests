import ./model
import ./name_list { NameList }
import ./plain/samples

fn spaced(name: Str) -> Text { of(name).list().join(" ") }

test "a name breaks at underscores, at capitals and around digits" {
  expect spaced("userName") == "user Name"
  expect spaced("__user_name") == "_ _ user _ name"
  expect spaced("USER_NAME") == "USER _ NAME"
  expect spaced("utf8To16BE") == "utf 8 To 16 BE"
  expect spaced("username") == "username"
  expect spaced("") == ""
}

test "a run of capitals leaves its last one to the next word" {
  expect spaced("HTTPServer") == "HTTP Server"
  expect spaced("parseHTTP") == "parse HTTP"
  expect spaced("isAFile") == "is A File"
}

test "letters of any script are letters" {
  expect spaced("größeÄnderung") == "größe Änderung"
  expect spaced("имяФайла") == "имя Файла"
  expect spaced("名前_नाम") == "名前 _ नाम"
  expect folded("ΟΔΟΣ") == folded("οδος")
}

test "a word with case and a word without are two pieces, in either order" {
  cased = each("api", "Api", "API", "A", "größe", "ИМЯ", "ǅep", "ℝ", "nº", "e\u{301}t")
  caseless = each("密钥", "データ", "ユーザー", "이름", "नाम", "שם", "اسم", "人々")
  expect spaced("{cased}{caseless}{cased}") == "{cased} {caseless} {cased}"
}

test "every letter breaks from just those on the other side of having a case" {
  set_time_limit(120s)
  for code in 0..0x11_0000 {
    char = Char.of(u32(code)) else continue
    if not unicode.is_letter(char) { continue }
    if unicode.is_lower(char) or unicode.is_upper(char) or unicode.lower_char(char) != char {
      expect spaced("密{char}密") == "密 {char} 密"
    } else {
      expect spaced("AB{char}密{char}a{char}") == "AB {char}密{char} a {char}"
    }
  }
}

table Sample | text: Str {
  capital    | "É"
  small      | "a"
  caseless   | "密"
  accent     | "\u{301}"
  vowel_sign | "\u{93e}"
  digit      | "2"
  underscore | "_"
}

// By the words of README.md and NOTES.md.
fn breaks_between(before: Sample, after: Sample, next: Sample?) -> Bool {
  before is :underscore
    or after is :underscore
    or (before is :digit) != (after is :digit)
    or (after is :capital and (before is not :capital or next is :small | :accent | :vowel_sign))
    or (before is :capital | :small and after is :caseless)
    or (before is :caseless and after is :capital | :small)
}

test "every name of up to five characters breaks just where it should" {
  var names: List<List<Sample>> = [[]]
  for _ in 0..5 {
    names = names.flat_map(name => Sample.all.map(sample => name + [sample]))
    for name in names {
      var expected = ""
      for at, sample in name {
        if at > 0 and breaks_between(name[at - 1], sample, name.get(at + 1)) { expected.push(' ') }
        expected.add(sample.text)
      }

      expect spaced(expected.replace(" ", "")) == expected
    }
  }
}

test "a name is letters, digits and underscores, and doesn't start with a digit" {
  expect ["a", "_", "x1", "é"].all(text => is_name(text))
  expect not ["", "1x", "a-b", "a b", "a…"].any(text => is_name(text))
}

test "the pieces add up to the name" (name: Text) { expect of(name).list().join("") == name }

// Folded words are written into overrides, which have to read back as the same words, and into a
// dictionary's entries, which the reader speaks afresh. So none may break apart or change.
test "a folded capital is small, any other letter keeps its kind, and each folds to itself" {
  set_time_limit(120s)
  for code in 0..0x11_0000 {
    char = Char.of(u32(code)) else continue
    (before, _) = kind_at("{char}", 0)
    if before is :other { continue }
    small = fold(char)
    expect kind_at("{small}", 0).0 == if before is :capital { :small } else { before }
    expect fold(small) == small
  }
}

test "splitting a name at once gives the same pieces" (
  parts: samples.Parts,
  tail: List<model.Part>,
) {
  name = samples.spelled(parts) + tail.map(part => part.text).join("")
  list = NameList.of([name, "next"])
  expect split(list.at(0)).map(piece => piece.text()) == of(name).list()
  expect split(list.at(0), with_underscores: false).map(piece => piece.text())
    == of(name).filter(piece => piece != "_")
}

test "splitting at once gives the same pieces for a name that just fits a mask, or just doesn't" {
  name = "a".repeat(each(60..=63)) + each("B", "Bc", "_", "1")
  list = NameList.of([name])
  expect split(list.at(0)).map(piece => piece.text()) == of(name).list()
}
