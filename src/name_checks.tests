// Helpers for the tests of which names a source file gives.
import ./name_map { NameMap, Offset, most_in_stretch, stretch_size }
import ./plain/plain_lexer
import ./syntax { Language }

// Calls `visit` with each name and the offset where it starts.
pub fn each_name(source: Str, language: Language, visit: fn(Str, Size)) {
  var map = NameMap.new()
  map.draw(source, language)
  var starts = List<Offset>.filled(most_in_stretch, 0)
  for first in 0..source.size by stretch_size {
    stretch = map.stretch(source.bytes, first)
    count = stretch.list_starts(edit starts)
    for start in starts[..count] { visit(stretch.name(start).text(), first + start) }
  }
}

pub fn names(source: Str, language: Language) -> Text {
  var found = List<Text>()
  each_name(source, language, (name, _) => found.push(name))
  found.join(" ")
}

pub fn words_in(code: Str) -> Text { names(code, :unknown) }

pub fn expect_plain_names(source: Str, language: Language) {
  var found = List<(Text, Size)>(), expected = List<(Text, Size)>()
  each_name(source, language, (name, at) => found.push((name, at)))
  plain_lexer.each_name(source, language, (name, at) => expected.push((name, at)))
  expect found == expected
}

// `inside` has the names in `code`, with spaces between them.
pub fn expect_only(inside: Str, code: Str, language: Language) {
  for padding in [0, 64] {
    source = "before({code}, after);\nbelow{" ".repeat(padding)}"
    expect names(source, language) == "before {inside} after below".words().list().join(" ")
    expect_plain_names(source, language)
  }
}

// What can come between two tokens.
pub table Spacer | text: Str {
  space          | " "
  newline        | "\r\n"
  question       | " // no?\n"
  keyword        | " // return\n"
  remark         | " // no\n"
  block          | " /* no */"
}

// Expects a file to give just the words that `expected` has.
pub fn expect_names(source: Str, file: Str, expected: Str) {
  expect names(source, Language.of_file(file)) == words_in(expected)
  expect_plain_names(source, Language.of_file(file))
}
