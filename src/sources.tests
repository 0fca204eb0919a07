import file_details
import system { FakeDisk }
import ./plain/plain_sources

fn disk_with(names: Str) -> FakeDisk {
  var disk = FakeDisk.new()
  for name in names.words() { disk.files[name] = [] }
  disk
}

with Fs, Disk, FileInfo, FileControl = disk_with("p/a.c p/notes p/.b.c p/.git/c.c p/q/d.py p/z.rs")

fn Listing.file_names(self) -> List<Text> { List.filled_by(@sources.size, at => @names.at(at)) }

fn listed(paths: [Path]) -> Text { list(paths).file_names().join(" ") }

test "a folder gives its source files, without hidden ones or links" {
  file_details.make_symlink("q", "p/link")
  expect listed([each("p", "p/")]) == "p/a.c p/q/d.py p/z.rs"
  expect listed(["."]) == "p/a.c p/q/d.py p/z.rs"
}

test "what's named is always taken, and only once" {
  expect listed(["p/notes", "p/.git", "p/q/d.py", "p/q"]) == "p/notes p/.git/c.c p/q/d.py"
}

test "a file's folder doesn't depend on how its path was typed" {
  [a, d, z] = list(["p/q/../a.c", "./p/"]).sources else panic("there are three files")
  expect a.folder == z.folder and a.folder != d.folder
}

test "a folder that can't be read is named, and the rest is still listed" {
  Fs.denied = ["p/q/d.py"]  // A folder can't be listed if an entry in it can't be looked up.
  expect listed(["p"]) == "p/a.c p/z.rs"
  expect list(["p"]).troubles.map(each => each.name) == ["p/q"]
}

test "a folder on the command line is named if it can't be read" {
  Fs.denied = ["p/q"]
  expect list(["p"]).troubles.map(each => each.name) == ["p"]
}

// A slash sorts after a dash or a dot, and before a digit.
table Step | text: Str {
  plain    | "a"
  dashed   | "a-b"
  dotted   | "a.b"
  numbered | "a0"
  hidden   | ".a"
}

type Steps = List<Step> where 1 <= it.size <= 3

test "a tree is listed as one walk would list it" (files: List<(Steps, Bool)>) {
  io.make_folders("t")
  var denied = List<Text>()
  for (steps, is_denied) in files {
    name = "t/{steps.map(step => step.text).join("/")}.c"
    Fs.files[name] = []
    if is_denied and steps.size > 1 { denied.push(name) }
  }

  Fs.denied = denied
  listing = list(["t"])
  expect (listing.file_names(), listing.troubles.map(each => each.name)) == plain_sources.list("t")
}

// These are README.md's, and not the program's.
table endings_of(language: Language) -> Str {
  :c          => "c h cc cpp cxx c++ hh hpp hxx h++ inl ipp tcc tpp cppm ixx"
  :csharp     => "cs csx"
  :go         => "go"
  :java       => "java"
  :javascript => "js jsx mjs cjs"
  :typescript => "ts mts cts"
  :tsx        => "tsx"
  :python     => "py pyi pyw"
  :rust       => "rs"
  :stet       => "stet tests"
  :unknown    => ""
}

test "each ending is read as its language, in any capitals, whether it's found or named" (
  is_capital: [Bool; 5],
) {
  for language in Language.all {
    for ending in endings_of(language).words() {
      var name = "a."
      for at, letter in ending.bytes {
        name.push_char(Char(if is_capital[at] { letter.upper_ascii() } else { letter }))
      }

      Fs.files["t/{ending}/{name}"] = []
      for listing in [list(["t/{ending}"]), list(["t/{ending}/{name}"])] {
        expect listing.file_names() == ["t/{ending}/{name}"]
        expect listing.sources[0].language == language
      }
    }
  }
}

test "a link or a file with no ending is read only when it's named" {
  file_details.make_symlink("notes", "p/link.c")
  expect listed(["p"]) == "p/a.c p/q/d.py p/z.rs"
  expect listed(["p/link.c"]) == "p/link.c" and listed(["p/notes"]) == "p/notes"
}
