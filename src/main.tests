// These tests run the real main on a simulated machine.
import server/scenarios { CommandResult, read_file, run_command, start_command, write_file }
import ./model
import ./plain/plain_places { File }
import ./plain/plain_report
import ./plain/samples

pub fn with_files(files: [(Str, [u8])], scene: fn()) {
  scenarios.run(main, autostart: false, files: files, scene)
}

pub fn expect_run(arguments: Str, files: [(Str, [u8])], expected: CommandResult) {
  with_files(files, () => { expect run_command(arguments) == expected })
}

// Runs the command on a file a.py, with these rules.
pub fn expect_with_rules(options: Str, source: Str, rules: Str, expected: CommandResult) {
  expect_run("--rules rules {options} a.py", [("a.py", source), ("rules", rules)], expected)
}

pub fn refusal(message: Str) -> CommandResult {
  CommandResult { exit_code: 2, stderr: "soundalike: {message}\n" }
}

test "rules that are missing or wrong stop the run" with scenarios {
  with_files([("bad", "word a = b\nword c")], () => {
    expect run_command("-r missing a.c") == refusal("missing: no such file or folder")
    expect run_command("-r bad -r bad a.c") == refusal("--rules was given twice (see --help)")
    expect run_command("-r bad a.c")
      == refusal("line 2 of the rules: a rule needs an equals sign, as in: word cfg = config")
  })
}

test "a clash is reported in sentences" with scenarios {
  with_files([("a.py", "cfg_path = 1\n\nconfigPath = 2\n"), ("mine", "word cfg = config")], () => {
    expect run_command("a.py")
      == CommandResult { stdout: "Found no clashes among 2 names in 1 file.\n" }
    expected = """
      Found 1 clash among 2 names in 1 file.

      Clash 1: 2 names sound like "config path", 2 lines apart in a.py.
      cfg_path, on line 1, is written: c f g, underscore, path.
      configPath, on line 3, is written: config, cap path.

      1 override would make every name sound different. Add it to the end of your rules:
      name cfg_path = respelled config underscore path

      """
    expect run_command("--rules mine a.py") == CommandResult { exit_code: 1, stdout: expected }
  })
}

test "the overrides can be appended to the rules, and then nothing clashes" with scenarios {
  rules = "word cfg = config"
  with_files([("a.go", "cfg config Config"), ("mine", rules)], () => {
    printed = run_command("-r mine --overrides a.go")
    expect printed.exit_code == 1
    write_file("mine", rules + printed.stdout)
    expect run_command("-r mine --overrides a.go") == CommandResult {}
  })
}

test "a file that can't be read is named, and the others are still scanned" with scenarios {
  with_files([("a.c", "x"), ("wide.c", [0xff, 0xfe, 'x', 0])], () => {
    expect run_command("gone.c wide.c a.c") == CommandResult {
      exit_code: 2,
      stdout: "Found no clashes among 1 name in 1 file.\n",
      stderr: "soundalike: left out gone.c: no such file or folder\n"
        + "soundalike: left out wide.c: it's binary or UTF-16, and not UTF-8 text\n",
    }

    expect run_command("gone.c").stdout == ""
  })
}

test "a file that's named twice is scanned once, and bytes that aren't UTF-8 separate names"
    with scenarios {
  expect_run("a.c ./a.c", [("a.c", ['x', 0xe9, 'y'])], CommandResult {
    stdout: "Found no clashes among 2 names in 1 file.\n",
  })
}

test "a reader that goes away ends the tool with 141" with scenarios {
  with_files([("a.c", "x")], () => {
    process = start_command("a.c")
    process.close_output()
    expect process.wait_for_exit(1m) == 141
  })
}

test "a project's clashes are listed nearest first" with scenarios {
  files: List<(Str, [u8])> = [
    ("p/a.c", "far beside wide\n// Near\n\nnear\nNEAR WIDE"),
    ("p/b.py", "Beside"),
    ("p/q/r/c.rs", "\nFAR"),
  ]

  with_files(files, () => {
    expect run_command("p").stdout.lines().filter(line => line.starts_with("Clash")) == [
      `Clash 1: 2 names sound like "near", 1 line apart in p/a.c.`,
      `Clash 2: 2 names sound like "wide", 4 lines apart in p/a.c.`,
      `Clash 3: 2 names sound like "beside", in different files of one folder.`,
      `Clash 4: 2 names sound like "far", in files 2 folders apart.`,
    ]
  })
}

test "the whole report agrees with the model" (
  generated: [List<model.Name>; 3],
  chosen: List<model.Rule>,
) with scenarios {
  files = generated.map(names => names.map(name => model.spelled(name)))
  names = files.flat_map(file => file)
  rules = model.rules_text(chosen)
  expected = model.clashes(names, rules)
  with_files([("mine", rules)], () => {
    for index, file in files { write_file("f{index}.c", file.join("\n")) }
    printed = run_command("-r mine f0.c f1.c f2.c")
    expect printed.exit_code == Int(not expected.is_empty())

    paragraphs = printed.stdout.split_text("\n\n")
    listed: List<List<Text>> = paragraphs
      .filter(paragraph => paragraph.starts_with("Clash"))
      .map(paragraph => paragraph.lines()[1..].map(line => "{line.cut(',').0}").sorted())
    expect listed.sorted() == expected

    is_across = listed.map(clash => files.all(file => clash.count(name => file.has(name)) < 2))
    expect is_across.is_sorted()
    expect model.clashes(names, rules + paragraphs[paragraphs.size - 1]) == []
  })
}

// The files are below p, in the order of their names.
fn expect_plain_report(texts: [(Text, Text)], rules: Str) {
  files = texts.map(((name, text)) => File { name, folder: "/{name.cut_last('/').0}", text })
  with_files([("mine", rules)] + files.map(file => (file.name[..], file.text.bytes)), () => {
    expect run_command("-r mine p").stdout == plain_report.of(files, rules)
  })
}

// Folders come between the files of p, so it's entered more than once.
const sample_paths: List<Text> = ["p/a.c", "p/b/c.go", "p/b/d/e.py", "p/b/f.c", "p/g.c", "p/h/i.c"]

test "the report is the plain version's, for generated projects" (
  generated: [List<(samples.Parts, Bool)>; 6],
  chosen: List<samples.Rule>,
) with scenarios {
  texts = List.filled_by(sample_paths.size, index => {
    words = generated[index].map(((parts, ends_line)) => {
      samples.spelled(parts) + if ends_line { "\n" } else { " " }
    })

    (sample_paths[index], words.join(""))
  })

  expect_plain_report(texts, samples.rules_text(chosen))
}

const rules_code: [u8] = embed "rules.stet"
const sources_code: [u8] = embed "sources.stet"
const syntax_code: [u8] = embed "syntax.stet"

test "the report is the plain version's, for real code" with scenarios {
  set_time_limit(120s)
  expect_plain_report(
    [
      ("p/a.stet", rules_code.utf8_lossy()),
      ("p/b/c.stet", sources_code.utf8_lossy()),
      ("p/d.stet", syntax_code.utf8_lossy()),
    ],
    each("", "word raw = quoted\nword of =\nexact Span = open\nname text = name"),
  )
}

test "files in other languages aren't passed over in silence" with scenarios {
  files: List<(Str, [u8])> = [
    ("app/A.java", "int a;\n"),
    ("app/a.rb", "x = 1\n"),
    ("app/B.kt", "val userName = user_name\n"),
    ("app/ui/C.KT", "val c = 1\n"),
    ("app/.old.php", "x\n"),
    ("app/notes.md", "Notes\n"),
  ]

  with_files(files, () => {
    stderr = "soundalike: passed over 3 files in other languages: .kt, .rb\n"
    expect run_command("app")
      == CommandResult { stdout: "Found no clashes among 2 names in 1 file.\n", stderr }
    expect run_command("--overrides app") == CommandResult { stderr }
    expect run_command("--dictionary app") == CommandResult { stderr }
    expect run_command("app/ui") == CommandResult {
      exit_code: 2,
      stderr: "soundalike: passed over 1 file in other languages: .kt\n"
        + "soundalike: no source files were read\n",
    }
  })
}

// These are in alphabetical order. All but java, kts and md are told of.
type Ending = dart | java | kt | kts | lua | md | php | rb | scala | svelte | swift | vue

table Spot      | start: Str | is_hidden: Bool {
  top           | "p/f"      | false
  below         | "p/q.rb/f" | false
  elsewhere     | "r/f.vue." | false
  hidden        | "p/.f"     | true
  hidden_folder | "p/.q/f"   | true
}

type Naming = unnamed | named_first | named_last
data Planted { spot: Spot, ending: Ending, is_in_capitals: Bool, naming: Naming }

test "each file in another language is scanned, or else counted once" (files: List<Planted>)
    with scenarios {
  with_files([("p/q.rb/a.c", ""), ("r/a.c", "")], () => {
    var paths = "p r ./p/q.rb p"
    for index, file in files {
      ending = if file.is_in_capitals {
        file.ending.name.upper_ascii()
      } else {
        "{file.ending.name}"
      }

      path = "{file.spot.start}{index}.{ending}"
      write_file(path, "")
      if file.naming is :named_first { paths = "{path} {paths}" }
      if file.naming is :named_last { paths = "{paths} {path}" }
    }

    unread = files.filter(file => {
      file.naming is :unnamed and not file.spot.is_hidden and file.ending is not :java | :kts | :md
    })

    endings = Ending.all.filter(ending => unread.any(file => file.ending == ending))
    count = if unread.size == 1 { "1 file" } else { "{unread.size} files" }
    line = "soundalike: passed over {count} in other languages: "
      + endings.map(ending => ".{ending.name}").join(", ")
    printed = run_command(paths)
    expect printed.stderr == if unread.is_empty() { "" } else { "{line}\n" }
    expect printed.exit_code == 0
  })
}

test "options that don't go together are refused" with scenarios {
  with_files([("a.c", "a A")], () => {
    expect run_command("--dictionary --overrides a.c")
      == refusal("--dictionary can't be used with --overrides (see --help)")
    expect run_command(each("--merge a.c a.c", "--overrides --merge a.c a.c"))
      == refusal("--merge needs --dictionary (see --help)")
  })
}

test "a search reads the rarer endings of C++, C# and Python" with scenarios {
  stdout = """
    Found 1 clash among 14 names in 12 files.

    Clash 1: 2 names sound like "user name", in different files of one folder.
    user_name, on line 1 of src/a.cxx, is written: user, underscore, name.
    userName, on line 1 of src/a.hxx, is written: user, cap name.

    1 override would make every name sound different. Add it to the end of your rules:
    name userName = user cap name

    """
  files: List<(Str, [u8])> = [
    ("src/a.cxx", "int user_name;\n"),
    ("src/a.hxx", "extern int userName; // Extern\n"),
    ("src/c.pyw", "w = 1  # W\n"),
  ]

  with_files(files, () => {
    for index, ending in "h++ c++ inl ipp TCC tpp cppm ixx csx".words().list() {
      write_file("src/b.{ending}", "int v{index}; // Int\n")
    }

    expect run_command("src") == CommandResult { exit_code: 1, stdout }
  })
}

test "capitals before Chinese letters hide no clash" with scenarios {
  stdout = """
    Found 1 clash among 2 names in 1 file.

    Clash 1: 2 names sound like "api 密钥", on the same line of a.py.
    API密钥, on line 1, is written: all caps api, 密钥.
    API_密钥, on line 1, is written: all caps api, underscore, 密钥.

    1 override would make every name sound different. Add it to the end of your rules:
    name API_密钥 = uppercase api underscore 密钥

    """
  expect_with_rules("", "API密钥 = API_密钥\n", "", CommandResult { exit_code: 1, stdout })
}
