// Chooses the files to scan, and reads them.
import io
import ./syntax { Language }

// `name` is the file's path as the user knows it. `folder` is absolute and has no links in it, so
// that distances don't depend on how paths were typed.
pub data Source { path: Path, name: Text, folder: Text, language: Language }

// Why a file or a folder was left out.
pub data Trouble { name: Text, reason: Text }

pub data Listing { sources: List<Source> = [], troubles: List<Trouble> = [] }

// A file that's reached twice is listed once.
pub fn list(paths: [Path]) -> Listing {
  var listing = Listing {}, seen = Set<(Int, Int)>()
  for path in paths {
    name = path.display()
    (stat, real_path) = (regular_file(path), io.real_path(path)) catch e {
      listing.troubles.push(trouble(name, e))
      continue
    }

    if seen.add((stat.device, stat.inode)) {
      listing.sources.push(Source {
        path,
        name,
        folder: real_path.cut_last('/').0,
        language: Language.of_file(name),
      })
    }
  }

  listing
}

// Files are read twice, which a pipe can't be.
fn regular_file(path: Path) -> io.Stat {
  stat = io.stat(path) else fail io.error(path, :missing)
  if stat.kind is not :file { fail io.error(path, :not_file) }
  stat
}

fn trouble(name: Str, error: io.Error) -> Trouble { Trouble { name, reason: "{error.reason}" } }

// A zero byte this near the start marks a file as binary, as it does for git.
const binary_test_bytes = 8000

// Bytes that aren't UTF-8 become a character that's no part of any name.
pub fn Source.read(self) -> Text {
  bytes = io.read(@path) catch e { fail trouble(@name, e) }
  if bytes.first_items(binary_test_bytes).has(0) {
    fail Trouble { name: @name, reason: "it's binary or UTF-16, and not UTF-8 text" }
  }

  if bytes.utf8() is none { return bytes.utf8_lossy() }
  bytes.into_text() else panic("the bytes were just checked")
}
