// The text of an NVDA speech dictionary, and merging it with the user's own.
import ./dictionary { Entry }

// This line comes before each of the program's entries, to tell them from the user's own.
const label = "# soundalike"
const byte_order_mark = "\u{feff}"

// Returns the entries, and then the user's own lines from an earlier dictionary, which may be
// empty.
pub fn text(entries: [Entry], earlier: Str) -> Text {
  var out = ""

  // The 1 has the reader match capitals, and the 2 has it match only whole words.
  for entry in entries {
    out.add("{label}\n{entry.name}\t{entry.words.join(" ")}\t1\t2\n")
  }

  // The next merge takes a byte order mark off the start, and a CR off the end of each line. Where
  // that would change a line of the user's, it's given a spare one to take.
  for line in own_lines(earlier.lines()) {
    if out.is_empty() and line.starts_with(byte_order_mark) { out.add(byte_order_mark) }
    out.add(line)
    out.add(if line.ends_with("\r") { "\r\n" } else { "\n" })
  }

  out
}

fn own_lines(lines: [Str]) -> List<Str> {
  var own = List<Str>()
  for at, line in lines {
    is_generated = line == label or (at > 0 and lines[at - 1] == label and is_entry(line))
    if not is_generated { own.push(line) }
  }

  own
}

fn is_entry(line: Str) -> Bool {
  line.bytes.count(byte => byte == '\t') == 3 and not line.starts_with("#")
}
