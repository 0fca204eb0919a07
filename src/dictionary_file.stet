// The text of an NVDA speech dictionary.
import ./dictionary { Entry }

// This line comes before each of the program's entries, to tell them from the user's own.
const label = "# soundalike"

pub fn text(entries: [Entry]) -> Text {
  var out = ""

  // The 1 has the reader match capitals, and the 2 has it match only whole words.
  for entry in entries {
    out.add("{label}\n{entry.name}\t{entry.words.join(" ")}\t1\t2\n")
  }

  out
}
