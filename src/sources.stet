// Chooses the files to scan, and reads them.
import io
import ./folders { FolderTree }
import ./syntax { Language }

// `name` is the file's path as the user knows it. `folder` is a position in the listing's tree,
// which has real paths, so that distances don't depend on how paths were typed.
pub data Source { path: Path, name: Text, folder: Size, language: Language, size: Size }

// Why a file or a folder was left out.
pub data Trouble { name: Text, reason: Text }

// `seen` has each listed file's device and inode, so a file that's reached twice is listed once.
pub type Listing {
  pub readonly sources: List<Source> = [],
  pub readonly troubles: List<Trouble> = [],
  pub readonly tree: FolderTree = FolderTree.new(),
  seen: Set<(Int, Int)> = Set(),
}

pub fn list(paths: [Path]) -> Listing {
  var listing = Listing {}
  for path in paths {
    listing.add_path(path) catch e { listing.troubles.push(trouble(path.display(), e)) }
  }

  listing
}

fn Listing.add_path(edit self, path: Path) {
  stat = io.stat(path) else fail io.error(path, :missing)
  if stat.kind is :folder { return @add_folder(path) }

  // Reading a pipe could wait forever.
  if stat.kind is not :file { fail io.error(path, :not_file) }
  @add_file(path, path.display(), io.real_path(path), stat)
}

// Takes the files in known languages, apart from hidden ones and links.
fn Listing.add_folder(edit self, top: Path) {
  real_top = io.real_path(top)
  shown_top = top.display()
  prefix = if shown_top == "." { "" } else { "{shown_top.trim_suffix("/")}/" }
  entries = io.walk(
    top,
    enter: below => not is_hidden(below),
    on_failure: (below, e) => @troubles.push(trouble("{prefix}{below}", e)),
  )

  for entry in entries {
    if entry.stat.kind is not :file or is_hidden(entry.name) { continue }
    if Language.of_file(entry.name) is :unknown { continue }
    real_path = "{real_top.trim_suffix("/")}/{entry.name}"
    @add_file(entry.path, "{prefix}{entry.name}", real_path, entry.stat)
  }
}

fn is_hidden(path: Str) -> Bool { (path.cut_last('/').1 else path).starts_with(".") }

fn Listing.add_file(edit self, path: Path, name: Str, real_path: Str, stat: io.Stat) {
  if not @seen.add((stat.device, stat.inode)) { return }
  folder = @tree.add(real_path.cut_last('/').0)
  @sources.push(Source { path, name, folder, language: Language.of_file(name), size: stat.size })
}

fn trouble(name: Str, error: io.Error) -> Trouble { Trouble { name, reason: "{error.reason}" } }

// A zero byte this near the start marks a file as binary, as it does for git.
const binary_test_bytes = 8000

// Bytes that aren't UTF-8 become a character that's no part of any name.
pub fn Source.read(self) -> Text {
  bytes = io.read(@path) catch e { fail trouble(@name, e) }
  if bytes.first_items(binary_test_bytes).has(0) {
    fail Trouble { name: @name, reason: "it's binary or UTF-16, and not UTF-8 text" }
  }

  if bytes.utf8() is none { return bytes.utf8_lossy() }
  bytes.into_text() else panic("the bytes were just checked")
}
