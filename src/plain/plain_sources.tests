// The plain way to list a folder's source files, with one call of `io.walk`.
import io
import ../syntax { Language }

// Returns the paths of the files, and of the folders that couldn't be read.
pub fn list(top: Path) -> (List<Text>, List<Text>) {
  var troubles = List<Text>()
  entries = io.walk(
    top,
    enter: below => not is_hidden(below),
    on_failure: (below, _) => troubles.push("{top.display()}/{below}"),
  )

  files = entries.filter(entry => {
    entry.stat.kind is :file
      and not is_hidden(entry.name)
      and Language.of_file(entry.name) is not :unknown
  })

  (files.map(entry => "{top.display()}/{entry.name}"), troubles)
}

fn is_hidden(path: Str) -> Bool { (path.cut_last('/').1 else path).starts_with(".") }
