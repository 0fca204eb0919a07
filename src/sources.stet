// Chooses the files to scan, and reads them.
import cores
import io
import ./folders { FolderTree }
import ./name_list { Name, NameList }
import ./syntax { Language }

// A path that the user named. The names of the files in it start with `prefix_size` bytes for it.
data Top { path: Path, prefix_size: Size }

// `top` is a position in the listing's tops, and `folder` in its tree. That has real paths, so that
// distances don't depend on how paths were typed.
pub data Source { top: Size, folder: Size, language: Language, size: Size }

// Why a file or a folder was left out.
pub data Trouble { name: Text, reason: Text }

// `names` has each source's path as the user knows it.
pub type Listing {
  pub readonly sources: List<Source> = [],
  pub readonly names: NameList = NameList.new(),
  pub readonly troubles: List<Trouble> = [],
  pub readonly tree: FolderTree = FolderTree.new(),
  tops: List<Top> = [],
  // Each file's device and inode, so that one that's reached twice is listed once.
  seen: Set<(Int, Int)> = Set(),
}

pub fn list(paths: [Path]) -> Listing {
  var listing = Listing {}
  for path in paths {
    listing.add_path(path) catch e { listing.troubles.push(trouble(path.display(), e)) }
  }

  listing.seen = Set()
  listing
}

fn Listing.add_path(edit self, path: Path) {
  stat = io.stat(path) else fail io.error(path, :missing)

  // Reading a pipe could wait forever.
  if stat.kind is not :file | :folder { fail io.error(path, :not_file) }
  (shown, real_path) = (path.display(), io.real_path(path))
  if stat.kind is :file {
    @tops.push(Top { path, prefix_size: shown.size })
    return @add_file(shown, @tree.add(real_path.cut_last('/').0), Language.of_file(shown), stat)
  }

  var name = if shown == "." { "" } else { "{shown.trim_suffix("/")}/" }
  @tops.push(Top { path, prefix_size: name.size })
  earlier = @troubles.size
  @add_folder(walk(path), 0, edit name, real_path.trim_suffix("/"))

  // Folders that can't be read are named in the order of `io.walk`, which enters the last first.
  @troubles[earlier..].sort_by(each => each.name.split('/').list())
  @troubles[earlier..].reverse()
}

// A source file, or else a folder, whose language is unknown and whose name ends with a slash.
data Entry { name: Text, language: Language, stat: io.Stat }

// `first_child` is where the contents of the first folder among the entries are.
data Contents { entries: List<Entry> = [], failure: io.Error? = none, first_child: Size = 0 }

// Returns the contents of the top and each folder below it. The cores list a level at a time.
fn walk(top: Path) -> List<Contents> {
  var all = [Contents { entries: entries_in(top) }].list(), level: List<Text> = [""]
  loop {
    var next_level = List<Text>()
    first = all.size - level.size
    for index, above in level {
      all[first + index].first_child = all.size + next_level.size
      for entry in all[first + index].entries {
        if entry.stat.kind is :folder { next_level.push(above + entry.name) }
      }
    }

    if next_level.is_empty() { return all }
    all.append(cores.map(next_level, below => contents_of(top, below.trim_suffix("/"))))
    level = next_level
  }
}

// A folder that has disappeared is passed over.
fn contents_of(top: Path, below: Str) -> Contents {
  entries = entries_in(inside(top, below)) catch e {
    return Contents { failure: if e.reason is :missing { none } else { e } }
  }

  Contents { entries }
}

// Takes the folders and the files in known languages, apart from hidden ones and links. The slash
// after a folder's name puts them in the order of their whole paths.
fn entries_in(folder: Path) -> List<Entry> {
  var entries = List<Entry>()
  for entry in take io.list(folder) {
    if entry.name.starts_with(".") { continue }
    stat = entry.stat
    if stat.kind is :folder {
      entries.push(Entry { name: "{entry.name}/", language: :unknown, stat })
    } else if stat.kind is :file {
      language = Language.of_file(entry.name)
      if language is not :unknown {
        entries.push(Entry { name: take entry.name, language, stat })
      }
    }
  }

  entries.sort_by(entry => entry.name[..])
  entries
}

fn inside(top: Path, below: Str) -> Path { top.inside(below) else fail io.error(top, :invalid) }

// `name` is the folder's, with a slash at the end. Its entries' names are added to it for a while.
fn Listing.add_folder(edit self, all: [Contents], position: Size, edit name: Text, real_path: Str) {
  contents = all[position]
  if contents.failure is some(e) { @troubles.push(trouble(name.trim_suffix("/"), e)) }
  (folder, size) = (@tree.add(real_path), name.size)
  var child = contents.first_child
  for entry in contents.entries {
    name.add(entry.name)
    if entry.stat.kind is :folder {
      @add_folder(all, child, edit name, "{real_path}/{entry.name.trim_suffix("/")}")
      child += 1
    } else {
      @add_file(name, folder, entry.language, entry.stat)
    }

    name.truncate(size)
  }
}

fn Listing.add_file(edit self, name: Str, folder: Size, language: Language, stat: io.Stat) {
  if not @seen.add((stat.device, stat.inode)) { return }
  @names.push(Name.of(name))
  @sources.push(Source { top: @tops.size - 1, folder, language, size: stat.size })
}

fn trouble(name: Str, error: io.Error) -> Trouble { Trouble { name, reason: "{error.reason}" } }

// A zero byte this near the start marks a file as binary, as it does for git.
const binary_test_bytes = 8000

// Bytes that aren't UTF-8 become a character that's no part of any name.
pub fn Listing.read(self, file: Size) -> Text {
  (name, top) = (@names.text_at(file), @tops[@sources[file].top])
  below = name[top.prefix_size..]
  bytes = io.read(if below.is_empty() { top.path } else { inside(top.path, below) }) catch e {
    fail trouble(name, e)
  }

  if bytes.first_items(binary_test_bytes).has(0) {
    fail Trouble { name, reason: "it's binary or UTF-16, and not UTF-8 text" }
  }

  bytes.into_text_lossy()
}
