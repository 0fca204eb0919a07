// A slow, plain model of speech for ASCII names, and generated names and rules to try it on. It
// calls none of the program's code.

// With so few parts, generated names often clash.
pub table Part | text: Str {
  small_ab     | "ab"
  title_ab     | "Ab"
  upper_ab     | "AB"
  small_c      | "c"
  upper_c      | "C"
  underscore   | "_"
  digit        | "2"
  cap          | "cap"
}

pub type Name = List<Part> where 1 <= it.size <= 4

pub fn spelled(name: Name) -> Text {
  text = name.map(part => part.text).join("")
  if text.starts_with("2") { "_{text}" } else { text }
}

pub table Rule   | text: Str {
  expands        | "word c = ab"
  two_words      | "word AB = c ab"
  silences       | "word c ="
  speaks_line    | "word _ = underscore"
  speaks_digit   | "word 2 = c"
  marks_capital  | "exact Ab = cap ab"
  keeps_capital  | "exact C = c"
  renames        | "name ab = c"
  renames_longer | "name ab_c = variant 2"
}

pub fn rules_text(rules: [Rule]) -> Text { rules.map(rule => "{rule.text}\n").join("") }

fn is_capital(byte: u8) -> Bool { byte is 'A'..='Z' }

fn is_small(byte: u8) -> Bool { byte is 'a'..='z' }

fn pieces_of(name: Str) -> List<Text> {
  var spaced = ""
  for at, byte in name.bytes {
    before = name.get(at - 1) else ' '
    after = name.get(at + 1) else ' '
    is_break = byte == '_'
      or before == '_'
      or byte.is_digit() != before.is_digit()
      or (is_capital(byte) and (is_small(before) or is_small(after)))
    if is_break { spaced.add(" ") }
    spaced.add(name[at..at + 1])
  }

  spaced.words().map(piece => "{piece}")
}

fn last_rule(rules: Str, scope: Str, written: Str) -> Text? {
  var said: Text? = none
  for line in rules.lines() {
    (left, some(right)) = line.cut('=') else continue
    is_match = if scope == "word" {
      left.lower_ascii() == "word {written.lower_ascii()} "
    } else {
      left == "{scope} {written} "
    }

    if is_match { said = "{right}" }
  }

  said
}

pub fn spoken(name: Str, rules: Str) -> Text {
  var said = ""
  for piece in pieces_of(name) {
    rule = last_rule(rules, "exact", piece) else last_rule(rules, "word", piece)
    said.add(" {rule else piece.replace("_", "")}")
  }

  whole = last_rule(rules, "name", name) else said
  whole.lower_ascii().words().list().join(" ")
}

// Returns each set of two or more spellings that sound alike, sorted.
pub fn clashes(names: [Text], rules: Str) -> List<List<Text>> {
  var by_sound = Map<Text, List<Text>>()
  for name in names.sorted() {
    by_sound.get_or_insert(spoken(name, rules), []).push_unique(name)
  }

  by_sound.values().filter(group => group.size > 1).sorted()
}

// Returns every way to adopt some of the lines.
pub fn choices(lines: [Text]) -> List<List<Text>> {
  var all: List<List<Text>> = [[]]
  for line in lines { all.append(all.map(choice => choice + [line])) }
  all
}

pub fn has_new_clash(names: [Text], source: Str, adopted: [Text]) -> Bool {
  clashes(names, source + adopted.join("\n"))
    .any(clash => Set.of(clash.map(name => spoken(name, source))).size > 1)
}
