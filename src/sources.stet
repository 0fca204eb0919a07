// Chooses the files to scan, and reads them.
import cores
import io
import ./file_names { FileNames }
import ./folders { FolderTree }
import ./syntax { Language, OtherLanguage }

// A path that the user named. The names of the files in it start with `prefix_size` bytes for it.
data Top { path: Path, prefix_size: Size }

// `top` is a position in the listing's tops, and `folder` in its tree. That has real paths, so that
// distances don't depend on how paths were typed.
pub data Source { top: u32, folder: u32, language: Language, size: Size }

// Why a file or a folder was left out.
pub data Trouble { name: Text, reason: Text }

// A file's device and inode.
type FileId = (Int, Int)

// `names` has each source's path as the user knows it.
pub type Listing {
  pub readonly sources: List<Source> = [],
  pub readonly names: FileNames = FileNames.of([]),
  pub readonly troubles: List<Trouble> = [],
  pub readonly tree: FolderTree = FolderTree.new(),
  tops: List<Top> = [],
  // The sources, so that one that's reached twice is listed once.
  seen: Set<FileId> = Set(),
  // The files in other languages that were met in folders.
  others: List<(FileId, OtherLanguage)> = [],
}

pub fn list(paths: [Path]) -> Listing {
  var listing = Listing {}
  for path in paths {
    listing.add_path(path) catch e { listing.troubles.push(trouble(path.display(), e)) }
  }

  seen = replace(edit listing.seen, Set())
  listing.others.retain(((file, _)) => not seen.has(file))
  listing.tree.forget_paths()
  listing
}

// Says which files in other languages were met and not listed, if any were.
pub fn Listing.passed_over(self) -> Text? {
  if @others.is_empty() { return none }
  count = Set.of(@others.map(((file, _)) => file)).size
  endings = Set.of(@others.map(((_, language)) => ".{language.name}")).keys().sorted()
  "passed over {count.with_noun("file")} in other languages: {endings.join(", ")}"
}

fn Listing.add_path(edit self, path: Path) {
  stat = io.stat(path) else fail io.error(path, :missing)

  // Reading a pipe could wait forever.
  if stat.kind is not :file | :folder { fail io.error(path, :not_file) }
  (shown, real_path) = (path.display(), io.real_path(path))
  if stat.kind is :file {
    @tops.push(Top { path, prefix_size: shown.size })
    folder = @tree.add(real_path.cut_last('/').0)
    language = Language.of_file(shown)
    return @add_file("", shown, folder, language, Entry.of(stat, :source(language), 0))
  }

  prefix = if shown == "." { "" } else { "{shown.trim_suffix("/")}/" }
  @tops.push(Top { path, prefix_size: prefix.size })
  earlier = @troubles.size
  @add_folder(walk(path), 0, prefix, real_path.trim_suffix("/"))

  // Folders that can't be read are named in the order of `io.walk`, which enters the last first.
  @troubles[earlier..].sort_by(each => each.name.split('/').list())
  @troubles[earlier..].reverse()
}

type Kind = folder | source(Language) | other(OtherLanguage)

data Entry { name_size: u32, kind: Kind, size: Size, id: FileId }

fn Entry.of(stat: io.Stat, kind: Kind, name_size: Size) -> Entry {
  Entry { name_size: u32(name_size), kind, size: stat.size, id: (stat.device, stat.inode) }
}

// Returns none for what a search passes over in silence.
fn kind_in_folder(name: Str, stat: io.Stat) -> Kind? {
  if name.starts_with(".") or stat.kind is not :file | :folder { return none }
  if stat.kind is :folder { return :folder }
  language = Language.of_file(name)
  if language is :unknown { :other(try OtherLanguage.of_file(name)) } else { :source(language) }
}

// `names` has the entries' names end to end, and a folder's has a slash at its end. `first_child`
// is where the contents of the first folder among them are.
data Contents {
  entries: List<Entry> = [],
  names: Text = "",
  failure: Box<io.Error>? = none,
  first_child: Size = 0,
}

inline fn Contents.each_entry(self, visit: fn(Str, Entry)) {
  var at = 0
  for entry in @entries {
    visit(@names[at..at + entry.name_size], entry)
    at += entry.name_size
  }
}

// Returns the contents of the top and each folder below it. The cores list a level at a time.
fn walk(top: Path) -> List<Contents> {
  var all: List<Contents> = [contents_in(top)], level: List<Text> = [""]
  loop {
    var next_level = List<Text>()
    first = all.size - level.size
    for index, above in level {
      all[first + index].first_child = all.size + next_level.size
      all[first + index].each_entry((name, entry) => {
        if entry.kind is :folder { next_level.push(above + name) }
      })
    }

    if next_level.is_empty() { return all }
    all.append(cores.map(next_level, below => contents_of(top, below.trim_suffix("/"))))
    level = next_level
  }
}

// A folder that has disappeared is passed over.
fn contents_of(top: Path, below: Str) -> Contents {
  contents_in(inside(top, below)) catch e {
    Contents { failure: if e.reason is :missing { none } else { Box.of(e) } }
  }
}

// The slash after a folder's name puts the entries in the order of their whole paths.
fn contents_in(folder: Path) -> Contents {
  var listed = io.list(folder)
  for edit entry in listed {
    if entry.stat.kind is :folder { entry.name.push('/') }
  }

  listed.sort_by(entry => entry.name[..])
  var contents = Contents {}
  for entry in listed {
    kind = kind_in_folder(entry.name, entry.stat) else continue
    contents.entries.push(Entry.of(entry.stat, kind, entry.name.size))
    contents.names.add(entry.name)
  }

  contents.entries.shrink_to_fit()
  contents
}

fn inside(top: Path, below: Str) -> Path { top.inside(below) else fail io.error(top, :invalid) }

// `prefix` is the folder's name as the user knows it, with a slash at the end.
fn Listing.add_folder(edit self, all: [Contents], position: Size, prefix: Str, real_path: Str) {
  contents = all[position]
  if contents.failure is some(e) { @troubles.push(trouble(prefix.trim_suffix("/"), e)) }
  folder = @tree.add(real_path)
  var child = contents.first_child
  contents.each_entry((name, entry) => match entry.kind {
    :source(language) => @add_file(prefix, name, folder, language, entry)
    :other(language) => @others.push((entry.id, language))
    :folder => {
      @add_folder(all, child, prefix + name, "{real_path}/{name.trim_suffix("/")}")
      child += 1
    }
  })
}

fn Listing.add_file(
  edit self,
  prefix: Str,
  name: Str,
  folder: Size,
  language: Language,
  entry: Entry,
) {
  if not @seen.add(entry.id) { return }
  @names.push(prefix, name)
  @sources.push(Source {
    top: u32(@tops.size - 1),
    folder: u32(folder),
    language,
    size: entry.size,
  })
}

fn trouble(name: Str, error: io.Error) -> Trouble { Trouble { name, reason: "{error.reason}" } }

// A zero byte this near the start marks a file as binary, as it does for git.
const binary_test_bytes = 8000

// Bytes that aren't UTF-8 become a character that's no part of any name.
pub fn Listing.read(self, file: Size) -> Text {
  (name, top) = (@names.at(file), @tops[@sources[file].top])
  below = name[top.prefix_size..]
  bytes = io.read(if below.is_empty() { top.path } else { inside(top.path, below) }) catch e {
    fail trouble(name, e)
  }

  if bytes.first_items(binary_test_bytes).has(0) {
    fail Trouble { name, reason: "it's binary or UTF-16, and not UTF-8 text" }
  }

  bytes.into_text_lossy()
}
