// Words the results as plain sentences, to be read aloud.
import parallel
import printf
import unicode
import ./clashes { are_clashes }
import ./file_names { FileNames }
import ./name_list { Name, NameList }
import ./nearness { Located }
import ./pairs { Content, are_alike }
import ./pieces
import ./rewording { Kept }
import ./rules { Rules }
import ./speech
import ./survey { Survey }

pub fn summary(clash_count: Size, name_count: Size, file_count: Size) -> Text {
  found = if clash_count == 0 { "no clashes" } else { clash_count.with_noun("clash", "clashes") }
  names = name_count.with_noun("name", "names")
  "Found {found} among {names} in {file_count.with_noun("file", "files")}.\n"
}

// What it takes to word a clash. A place's file is a position in `files`.
pub data Subject { names: read NameList, files: read FileNames, rules: read Rules }

// A core words this many clashes at once, and this many such parts are in memory together.
const part_size = 128
const parts_at_once = 16

// Whether these are the clashes among the subject's names, and the survey is of those names.
pub spec fn Subject.has_clashes(self, found: [List<Int>], survey: Survey) -> Bool {
  survey.forms == speech.forms(@names, @rules)
    and survey.has_true_pairs()
    and are_clashes(found, survey.forms)
}

// Passes the clashes' paragraphs to `write`, in order. What's required here is the spec's rules
// about the list, in terms of the names themselves. `contents` has those that were met in each
// file.
pub fn paragraphs(
  located: [Located],
  subject: Subject,
  contents: ProofOnly<List<Content>>,
  write: fn([u8]),
) {
  spec forms = speech.forms(subject.names, subject.rules)

  // Names are grouped only when their full spoken forms match, and none is listed twice in a clash.
  proved require every clash in located {
    every later in 0..clash.mentions.size {
      every earlier in 0..later {
        are_alike(forms, clash.mentions[earlier].spelling, clash.mentions[later].spelling)
      }
    }
  }

  // No clash is listed twice.
  proved require nearness.are_apart(located, forms)

  // No two names that sound alike are left out.
  proved require every second in 0..forms.size {
    every first in 0..second {
      if forms[first] == forms[second] {
        any clash in located { clash.has(first) and clash.has(second) }
      }
    }
  }

  // Clashes within one file come before clashes across files.
  proved require every later in 0..located.size {
    every earlier in 0..later {
      located[earlier].is_within_a_file(contents) or not located[later].is_within_a_file(contents)
    }
  }

  proved require nearness.is_ranked(located)
  proved require every clash in located {
    (clash.distance is :lines(_)) == clash.is_within_a_file(contents)
  }

  for start in 0..located.size by part_size * parts_at_once {
    parts = located[start..].first_items(part_size * parts_at_once).chunks(part_size).list()
    texts = parallel.filled_by(parts.size, index => {
      var text = ""
      for offset, clash in parts[index] {
        subject.add_paragraph(edit text, start + index * part_size + offset + 1, clash)
      }

      text
    })

    for text in texts { write(text) }
  }
}

simd fn Subject.add_paragraph(self, edit text: Text, number: Int, clash: Located) {
  text.add("\nClash {number}: {clash.mentions.size} names ")
  add_sound(edit text, @names.at(clash.mentions[0].spelling), @rules)
  @add_nearness(edit text, clash)
  for mention in clash.mentions {
    (name, place) = (@names.at(mention.spelling), mention.place)
    spelling = name.text()
    text.add("{spelling}, on line {place.line}")
    if clash.distance is :folders(_) or place.file != clash.mentions[0].place.file {
      text.add(" of ")
      @add_file_name(edit text, place.file)
    }

    text.add(", is written: ")
    add_description(edit text, name, spelling, @rules)
    text.add(".\n")
  }
}

inline fn add_sound(edit text: Text, name: Name, rules: Rules) {
  start = text.size
  for word in speech.words_of(name, rules) {
    if text.size == start { text.add("sound like \"") } else { text.push(' ') }
    pieces.add_folded(edit text, word.name.text())
  }

  text.add(if text.size == start { "are silent, " } else { "\", " })
}

pub fn advice(overrides: [Text]) -> Text {
  if overrides.is_empty() { return "" }
  count = overrides.size.with_noun("override")
  them = if overrides.size == 1 { "it" } else { "them" }
  "\n{count} would make every name sound different. Add {them} to the end of your rules:\n"
    + "{overrides.join("\n")}\n"
}

// It starts with a comment, which is harmless even after a last rule that has no newline.
pub fn overrides_alone(overrides: [Text]) -> Text {
  if overrides.is_empty() { return "" }
  "# Overrides proposed by soundalike.\n{overrides.join("\n")}\n"
}

pub fn kept_words(kept: Kept) -> Text {
  reason = match kept.reason {
    :alike(one, other) => "{one} would sound like {other}"
    :gave_up => "the search gave up on checking yours"
  }

  "kept the usual words in {kept.count.with_noun("override")}, since {reason}"
}

fn Subject.add_nearness(self, edit text: Text, clash: Located) {
  if clash.mentions.size > 2 { text.add("with the nearest two ") }
  match clash.distance {
    :lines(0) => text.add("on the same line of ")
    :lines(count) => text.add("{count.with_noun("line")} apart in ")
    :folders(0) => text.add("in different files of one folder")
    :folders(count) => text.add("in files {count.with_noun("folder")} apart")
  }

  if clash.distance is :lines(_) { @add_file_name(edit text, clash.mentions[0].place.file) }
  text.add(".\n")
}

const printable = ascii_set_where(byte => byte is ' '..='~')

// A file's name could otherwise add lines to the report, or send commands to the terminal.
fn Subject.add_file_name(self, edit text: Text, file: Size) {
  start = text.size
  @files.add_to(edit text, file)
  if text.bytes.skip(start, printable) == text.size { return }
  safe = printf.replace_control_chars(text[start..])
  text.replace_range(start, text.size, safe)
}

// The names in a clash sound the same in the report too, so each is described in words that don't.
// `spelling` is the name as text.
inline fn add_description(edit text: Text, name: Name, spelling: Str, rules: Rules) {
  has_own_rule = rules.for_name(name) is not none
  var at = 0
  for piece in pieces.split(name) {
    if at > 0 { text.add(", ") }
    add_piece(
      edit text,
      spelling[at..at + piece.size],
      has_own_rule or rules.for_piece(piece) is not none,
    )
    at += piece.size
  }
}

// A piece that a rule would turn into something else is given letter by letter.
inline fn add_piece(edit text: Text, piece: Str, has_rule: Bool) {
  match pieces.shape(piece) {
    :underscore => return text.add("underscore")
    :capitalized => text.add("cap ")
    :all_capitals => text.add("all caps ")
    :small | :digits => {}
  }

  start = text.size
  pieces.add_folded(edit text, piece)
  is_spelled_out = has_rule
    or text[start..] == "underscore"
    or not (piece.bytes.is_ascii() or piece.char_list().all(char => is_usual(char)))
  if not is_spelled_out { return }

  text.truncate(start)
  for char in piece.chars {
    if text.size > start { text.push(' ') }
    text.push_char(pieces.fold(char))
    if Int(char) >= 128 and not is_usual(char) { text.add(" with code {Int(char)}") }
  }
}

// Some letters have a third form, as the micro sign is of the Greek mu. Only its code sets it
// apart.
fn is_usual(char: Char) -> Bool {
  char == pieces.fold(char) or char == unicode.upper_char(pieces.fold(char))
}
