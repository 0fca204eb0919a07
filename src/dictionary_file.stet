// The text of an NVDA speech dictionary, and merging it with the user's own.
import ./dictionary { Entry }

part proofs/dictionary_file

// This line comes before each of the program's entries, to tell them from the user's own.
const label = "# soundalike"

// This ends each of them. The 1 has the reader match capitals, and the 2 only whole words.
const last_fields = "\t1\t2"
const byte_order_mark = "\u{feff}"

// Returns the entries, and then the user's own lines from an earlier dictionary, which may be
// empty.
pub fn text(entries: [Entry], earlier: Str) -> Text {
  // Read back as the next merge reads it, it ends with all of the user's lines, just as they were.
  claim ends_with_lines(lines_of(result), own_among(lines_of(earlier)))

  // Wherever it stands, no line is lost unless it's a label or ends as the program's entries do.
  claim every line in lines_of(earlier) {
    lines_of(result).has(line) or line == "# soundalike".bytes or line.ends_with("\t1\t2")
  }

  var out = ""
  for entry in entries {
    invariant out.size == 0 or (out.bytes[0] == '#' and out.bytes[out.size - 1] == '\n')

    out.add("{label}\n{entry.name}\t{entry.words.join(" ")}{last_fields}\n")
  }

  own = own_lines(earlier)
  spec start = lines_of(out)
  for at, line in own {
    invariant is_whole_lines(out) and lines_of(out) == start + own[..at].map(each => each.bytes)

    add_line(edit out, line)
  }

  proof other_lines_are_own(lines_of(earlier))
  out
}

// The next merge takes a byte order mark off the start, and a CR off the end of each line. Where
// that would change this line, it's given a spare one to take.
fn add_line(edit out: Text, line: Str) {
  proved require is_whole_lines(out), not line.bytes.has('\n')
  claim is_whole_lines(out) and lines_of(out) == lines_of(old out) + [line.bytes]

  if out.is_empty() and line.starts_with(byte_order_mark) { out.add(byte_order_mark) }
  out.add(line)
  out.add(if line.ends_with("\r") { "\r\n" } else { "\n" })
  prove without_byte_order_mark(out)
    == without_byte_order_mark(old out) + line.bytes + ending_for(line)
  proof one_more_line(without_byte_order_mark(old out), line)
}

fn own_lines(file: Str) -> List<Str> {
  claim result.map(line => line.bytes) == own_among(lines_of(file))
  claim every line in result { not line.bytes.has('\n') }

  lines = file.lines()
  proof first_line_has_the_mark(file)
  var own = List<Str>()
  for at, line in lines {
    is_generated = line == label or (at > 0 and lines[at - 1] == label and looks_generated(line))
    if not is_generated { own.push(line) }
  }

  own
}

fn looks_generated(line: Str) -> Bool {
  line.bytes.count(byte => byte == '\t') == 3
    and line.ends_with(last_fields)
    and not line.starts_with("#")
}

// A file's lines, without its byte order mark or their endings.
spec fn lines_of(file: [u8]) -> [List<u8>] { without_byte_order_mark(file).line_list() }

spec fn without_byte_order_mark(file: [u8]) -> [u8] {
  if file.size >= 3 and file[0] == 0xef and file[1] == 0xbb and file[2] == 0xbf {
    file[3..]
  } else {
    file
  }
}

// All the lines but the labels, and any entry directly after one whose last fields are 1 and 2.
spec fn own_among(lines: [List<u8>]) -> [List<u8>] {
  last = lines.last() else return []
  before = lines[..lines.size - 1]
  is_labeled_entry = before.last() == "# soundalike".bytes
    and last.count(byte => byte == '\t') == 3
    and last.first() != '#'
    and last.ends_with("\t1\t2")
  own_among(before) + if last == "# soundalike".bytes or is_labeled_entry { [] } else { [last] }
}

spec fn ends_with_lines(lines: [List<u8>], end: [List<u8>]) -> Bool {
  end.size <= lines.size and lines[lines.size - end.size..] == end
}
