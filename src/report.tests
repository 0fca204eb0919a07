import ./model
import ./nearness { Distance, Mention, Place }
import ./plain/samples

fn description(name: Str, rules: Rules) -> Text {
  var text = ""
  add_description(edit text, NameList.of([name]).at(0), name, rules)
  text
}

test "a description says what the name's sound leaves out" {
  rules = Rules.parse("word cfg = config\nname iOS = apple")
  expect description("userName", rules) == "user, cap name"
  expect description("_MAX_x2", rules) == "underscore, all caps max, underscore, x, 2"
  expect description("CfgPath", rules) == "cap c f g, cap path"
  expect description("iOS", rules) == "i, all caps o s"
}

test "two forms of one letter are told apart" {
  rules = Rules.parse("")
  expect speech.sound_alike(Name.of("\u{b5}s"), Name.of("μs"), rules)
  expect description("μs", rules) == "μs" and description("\u{b5}s", rules) == "μ with code 181 s"
}

test "different spellings have different descriptions" (
  generated: List<model.Name>,
  chosen: List<model.Rule>,
) {
  rules = Rules.parse(model.rules_text(chosen))
  names = Set.of(generated.map(name => model.spelled(name)) + ["_", "underscore"])
  heard = Set.of(names.map(name => description(name, rules).lower_ascii()))
  expect heard.size == names.size
}

test "spellings in other scripts, and long ones, have different descriptions" (
  generated: List<samples.Parts>,
  chosen: List<samples.Rule>,
) {
  rules = Rules.parse(samples.rules_text(chosen))
  names = Set.of(generated.map(parts => samples.spelled(parts)))
  heard = Set.of(names.map(name => pieces.folded(description(name, rules))))
  expect heard.size == names.size
}

test "every letter that has a case is described in its own way" {
  rules = Rules.parse("")
  var heard = Set<Text>()
  for code in 0..0x20000 {
    char = Char.of(u32(code)) else continue
    if pieces.fold(char) == char and unicode.upper_char(char) == char { continue }
    if pieces.is_name("{char}") {
      expect heard.add(pieces.folded(description("{char}", rules)))
    }
  }

  expect heard.size > 2_000
}

fn worded(distance: Distance, mentions: [(Str, Size, Size)]) -> List<Text> {
  clash = Located {
    distance,
    mentions: List.filled_by(mentions.size, at => {
      Mention { spelling: at, place: Place { file: mentions[at].1, line: mentions[at].2 } }
    }),
  }

  names = NameList.of(mentions.map(mention => mention.0))
  var text = ""
  Subject { names, files: FileNames.of(["a.c", "b\n.c"]), rules: Rules.parse("") }.add_paragraph(
    edit text,
    7,
    clash,
  )
  text.trim().lines().map(line => "{line}")
}

test "a clash within a file names other files only for its other spellings" {
  expect worded(:lines(1), [("x", 0, 3), ("X", 0, 4), ("_x", 1, 9)]) == [
    "Clash 7: 3 names sound like \"x\", with the nearest two 1 line apart in a.c.",
    "x, on line 3, is written: x.",
    "X, on line 4, is written: cap x.",
    "_x, on line 9 of b\u{fffd}.c, is written: underscore, x.",
  ]
}

test "a clash across files names each file" {
  expect worded(:folders(2), [("_", 0, 1), ("__", 1, 1)])[..2] == [
    "Clash 7: 2 names are silent, in files 2 folders apart.",
    "_, on line 1 of a.c, is written: underscore.",
  ]
}

test "no distance is given as zero" {
  expect worded(:lines(0), [("x", 0, 1), ("X", 0, 1)])[0].ends_with("on the same line of a.c.")
  expect worded(:folders(0), [("x", 0, 1), ("X", 1, 1)])[0].ends_with("files of one folder.")
}

test "clashes are numbered in order, however many parts they're worded in" {
  count = part_size * parts_at_once + part_size + 1
  located = List.filled_by(count, line => Located {
    distance: :lines(0),
    mentions: List.filled_by(2, spelling => Mention { spelling, place: Place { file: 0, line } }),
  })

  var written = List<u8>()
  subject = Subject {
    names: NameList.of(["a", "A"]),
    files: FileNames.of(["a.c"]),
    rules: Rules.parse(""),
  }

  paragraphs(located, subject, proof_only([]), part => written.extend(part))
  found = written.utf8_lossy().split_text("\nClash ")[1..].map(paragraph => "{paragraph}")
  expect found.size == count
  for index, paragraph in found {
    expect paragraph.starts_with("{index + 1}: ") and paragraph.contains("on line {index},")
  }
}
