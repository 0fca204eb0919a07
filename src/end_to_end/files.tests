// Which files a run reads, and what it says of the others.
import server/scenarios { CommandResult, run_command, write_file }
import ../main { expect_run, refusal, with_files }

test "a file that can't be read is named, and the others are still scanned" with scenarios {
  with_files([("a.c", "x"), ("wide.c", [0xff, 0xfe, 'x', 0])], () => {
    expect run_command("gone.c wide.c a.c") == CommandResult {
      exit_code: 2,
      stdout: "Found no clashes among 1 name in 1 file.\n",
      stderr: "soundalike: left out gone.c: no such file or folder\n"
        + "soundalike: left out wide.c: it's binary or UTF-16, and not UTF-8 text\n",
    }

    expect run_command("gone.c").stdout == ""
  })
}

test "a binary file in a folder is named, and its names don't count" with scenarios {
  files: List<(Str, [u8])> = [("p/a.c", "int count;\n"), ("p/b.c", "int Count;\0\n")]

  expect_run("p", files, CommandResult {
    exit_code: 2,
    stdout: "Found no clashes among 2 names in 1 file.\n",
    stderr: "soundalike: left out p/b.c: it's binary or UTF-16, and not UTF-8 text\n",
  })
}

test "a folder with no source file is an error" with scenarios {
  files: List<(Str, [u8])> = [("docs/guide.md", "user_name userName\n")]
  expect_run("docs", files, refusal("no source files were read"))
}

test "a search passes over hidden files and those with no ending, unless they're named"
    with scenarios {
  files: List<(Str, [u8])> = [
    ("p/a.c", "int count; // Int\n"),
    ("p/.old.c", "int COUNT;\n"),
    ("p/Makefile", "INT = 1\n"),
    ("p/notes", "# Count\n"),
  ]

  stdout = """
    Found 1 clash among 3 names in 2 files.

    Clash 1: 2 names sound like "count", in different files of one folder.
    count, on line 1 of p/a.c, is written: count.
    Count, on line 1 of p/notes, is written: cap count.

    1 override would make every name sound different. Add it to the end of your rules:
    name Count = cap count

    """
  expect_run("p p/notes ./p/a.c", files, CommandResult { exit_code: 1, stdout })
}

test "a file that's named twice is scanned once, and bytes that aren't UTF-8 separate names"
    with scenarios {
  expect_run("a.c ./a.c", [("a.c", ['x', 0xe9, 'y'])], CommandResult {
    stdout: "Found no clashes among 2 names in 1 file.\n",
  })
}

test "a search reads the rarer endings of C++, C# and Python" with scenarios {
  stdout = """
    Found 1 clash among 14 names in 12 files.

    Clash 1: 2 names sound like "user name", in different files of one folder.
    user_name, on line 1 of src/a.cxx, is written: user, underscore, name.
    userName, on line 1 of src/a.hxx, is written: user, cap name.

    1 override would make every name sound different. Add it to the end of your rules:
    name userName = user cap name

    """
  files: List<(Str, [u8])> = [
    ("src/a.cxx", "int user_name;\n"),
    ("src/a.hxx", "extern int userName; // Extern\n"),
    ("src/c.pyw", "w = 1  # W\n"),
  ]

  with_files(files, () => {
    for index, ending in "h++ c++ inl ipp TCC tpp cppm ixx csx".words().list() {
      write_file("src/b.{ending}", "int v{index}; // Int\n")
    }

    expect run_command("src") == CommandResult { exit_code: 1, stdout }
  })
}

test "files in other languages aren't passed over in silence" with scenarios {
  files: List<(Str, [u8])> = [
    ("app/A.java", "int a;\n"),
    ("app/a.rb", "x = 1\n"),
    ("app/B.kt", "val userName = user_name\n"),
    ("app/ui/C.KT", "val c = 1\n"),
    ("app/.old.php", "x\n"),
    ("app/notes.md", "Notes\n"),
  ]

  with_files(files, () => {
    stderr = "soundalike: passed over 3 files in other languages: .kt, .rb\n"
    expect run_command("app")
      == CommandResult { stdout: "Found no clashes among 2 names in 1 file.\n", stderr }
    expect run_command("--overrides app") == CommandResult { stderr }
    expect run_command("--dictionary app") == CommandResult { stderr }
    expect run_command("app/ui") == CommandResult {
      exit_code: 2,
      stderr: "soundalike: passed over 1 file in other languages: .kt\n"
        + "soundalike: no source files were read\n",
    }
  })
}

// These are in alphabetical order. All but java, kts and md are told of.
type Ending = dart | java | kt | kts | lua | md | php | rb | scala | svelte | swift | vue

table Spot      | start: Str | is_hidden: Bool {
  top           | "p/f"      | false
  below         | "p/q.rb/f" | false
  elsewhere     | "r/f.vue." | false
  hidden        | "p/.f"     | true
  hidden_folder | "p/.q/f"   | true
}

type Naming = unnamed | named_first | named_last
data Planted { spot: Spot, ending: Ending, is_in_capitals: Bool, naming: Naming }

test "each file in another language is scanned, or else counted once" (files: List<Planted>)
    with scenarios {
  with_files([("p/q.rb/a.c", ""), ("r/a.c", "")], () => {
    var paths = "p r ./p/q.rb p"
    for index, file in files {
      ending = if file.is_in_capitals {
        file.ending.name.upper_ascii()
      } else {
        "{file.ending.name}"
      }

      path = "{file.spot.start}{index}.{ending}"
      write_file(path, "")
      if file.naming is :named_first { paths = "{path} {paths}" }
      if file.naming is :named_last { paths = "{paths} {path}" }
    }

    unread = files.filter(file => {
      file.naming is :unnamed and not file.spot.is_hidden and file.ending is not :java | :kts | :md
    })

    endings = Ending.all.filter(ending => unread.any(file => file.ending == ending))
    count = if unread.size == 1 { "1 file" } else { "{unread.size} files" }
    line = "soundalike: passed over {count} in other languages: "
      + endings.map(ending => ".{ending.name}").join(", ")
    printed = run_command(paths)
    expect printed.stderr == if unread.is_empty() { "" } else { "{line}\n" }
    expect printed.exit_code == 0
  })
}
