fn some_entries() -> List<Entry> {
  [Entry { name: "a_b", words: ["a", "underscore", "b"] }, Entry { name: "tmp", words: [] }]
}

const some_text = "# soundalike\na_b\ta underscore b\t1\t2\n# soundalike\ntmp\t\t1\t2\n"

test "the new entries come first" {
  expect text([], each("", "\u{feff}")) == ""
  expect text(some_entries(), "") == some_text
  expect text(some_entries(), "\u{feff}mine\r\n\nlast") == some_text + "mine\n\nlast\n"
}

test "a label takes only an entry with it, and only the one directly after it" {
  expect text([], "# soundalike\n# soundalike\na\tb\t1\t2\nc\td\t1\t2\n# soundalike")
    == "c\td\t1\t2\n"
  expect text([], "\u{feff}# soundalike\r\n\t\t1\t2") == ""
  line = each(
    "",
    "a\tb\t1",
    "a\t1\t2",
    "a\tb\tc\t1\t2",
    "a\tb\t1\t2\t",
    "#a\tb\t1\t2",
    "# soundalike ",
    "# Soundalike",
  )
  expect text([], "# soundalike\n{line}\na\tb\t1\t2\n") == "{line}\na\tb\t1\t2\n"
}

test "an entry after a label is kept unless its last two fields are exactly 1 and 2" {
  fields = ["", "0", "1", "2", "01", "12", " 1", "2 "]
  (third, fourth) = (each(fields), each(fields))
  entry = "{each("a\tb", "\t", "1\t2")}\t{third}\t{fourth}"
  expect text([], "# soundalike\n{entry}{each("", "\n", "\r\n")}")
    == if third == "1" and fourth == "2" { "" } else { "{entry}\n" }
}

test "a line keeps a CR at its end, and a byte order mark at its start, however often it's merged" {
  kept = each("a\r\r\n", "a\rb\n", "# soundalike\r\r\na\tb\t1\t2\n", "\u{feff}\u{feff}a\n")
  expect text([], kept) == kept
  expect text([], "a\r") == "a\r\r\n"
  expect text([], "# soundalike\n\u{feff}a\n") == "\u{feff}\u{feff}a\n"
  expect text(some_entries(), "\u{feff}\u{feff}a\n") == some_text + "\u{feff}a\n"
}

// The user's lines, by the words of README.md and NOTES.md.
fn plain_own_lines(file: Str) -> List<Text> {
  ended = file.trim_prefix("\u{feff}").replace("\r\n", "\n")
  var lines = ended.split('\n').map(line => "{line}"), own = List<Text>()
  if lines.last() == "" { _ = lines.pop() }
  while not lines.is_empty() {
    line = lines.remove(0)
    if line != "# soundalike" {
      own.push(line)
    } else if lines.first() is some(next)
        and next.split('\t').list() is [_, _, "1", "2"]
        and next.get(0) != '#' {
      _ = lines.remove(0)
    }
  }

  own
}

fn expect_faithful_merge(file: Str) {
  own = plain_own_lines(file)
  for (entries, start) in [(List<Entry>(), ""), (some_entries(), some_text)] {
    merged = text(entries, file)
    expect plain_own_lines(merged) == own
    expect text(entries, merged) == merged
    if not own.any(line => line.ends_with("\r") or line.starts_with("\u{feff}")) {
      expect merged == start + own.map(line => "{line}\n").join("")
    }
  }
}

table Scrap   | text: Str {
  label_line  | "# soundalike\n"
  label_alone | "# soundalike"
  entry       | "é\tb\t1\t2"
  tab         | "\t"
  hash        | "#"
  line_feed   | "\n"
  carriage    | "\r"
  order_mark  | "\u{feff}"
}

test "no file of up to five scraps loses a line, or changes when it's merged again" {
  set_time_limit(120s)
  var files: List<Text> = [""]
  for _ in 0..5 {
    files = files.flat_map(file => Scrap.all.map(scrap => file + scrap.text))
    for file in files { expect_faithful_merge(file) }
  }
}

test "no file of many scraps, or of any text, loses a line or changes when it's merged again" (
  scraps: List<Scrap>,
  other: Text,
) {
  expect_faithful_merge(scraps.map(scrap => scrap.text).join(""))
  expect_faithful_merge(other)
}
