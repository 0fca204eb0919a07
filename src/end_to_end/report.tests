// Runs that print the report.
import server/scenarios { CommandResult, run_command, write_file }
import ../main { expect_run, expect_with_rules, with_files }
import ../model
import ../plain/plain_places { File }
import ../plain/plain_report
import ../plain/samples

test "a clash is reported in sentences" with scenarios {
  with_files([("a.py", "cfg_path = 1\n\nconfigPath = 2\n"), ("mine", "word cfg = config")], () => {
    expect run_command("a.py")
      == CommandResult { stdout: "Found no clashes among 2 names in 1 file.\n" }
    expected = """
      Found 1 clash among 2 names in 1 file.

      Clash 1: 2 names sound like "config path", 2 lines apart in a.py.
      cfg_path, on line 1, is written: c f g, underscore, path.
      configPath, on line 3, is written: config, cap path.

      1 override would make every name sound different. Add it to the end of your rules:
      name cfg_path = respelled config underscore path

      """
    expect run_command("--rules mine a.py") == CommandResult { exit_code: 1, stdout: expected }
  })
}

test "a project's clashes are listed nearest first" with scenarios {
  files: List<(Str, [u8])> = [
    ("p/a.c", "far beside wide\n// Near\n\nnear\nNEAR WIDE"),
    ("p/b.py", "Beside"),
    ("p/q/r/c.rs", "\nFAR"),
  ]

  with_files(files, () => {
    expect run_command("p").stdout.lines().filter(line => line.starts_with("Clash")) == [
      `Clash 1: 2 names sound like "near", 1 line apart in p/a.c.`,
      `Clash 2: 2 names sound like "wide", 4 lines apart in p/a.c.`,
      `Clash 3: 2 names sound like "beside", in different files of one folder.`,
      `Clash 4: 2 names sound like "far", in files 2 folders apart.`,
    ]
  })
}

test "a clash has all its spellings, and is ranked by its nearest two" with scenarios {
  files: List<(Str, [u8])> = [
    ("p/a.py", "total = 1\nitem_id = 2\nmax_size = 3\n\n\nmaxSize = 4\n"),
    ("p/b.py", "itemId = 5\nMAX_SIZE = 6\n"),
    ("p/q/r/c.py", "TOTAL = 7\n"),
  ]

  stdout = """
    Found 3 clashes among 7 names in 3 files.

    Clash 1: 3 names sound like "max size", with the nearest two 3 lines apart in p/a.py.
    max_size, on line 3, is written: max, underscore, size.
    maxSize, on line 6, is written: max, cap size.
    MAX_SIZE, on line 2 of p/b.py, is written: all caps max, underscore, all caps size.

    Clash 2: 2 names sound like "item id", in different files of one folder.
    item_id, on line 2 of p/a.py, is written: item, underscore, id.
    itemId, on line 1 of p/b.py, is written: item, cap id.

    Clash 3: 2 names sound like "total", in files 2 folders apart.
    total, on line 1 of p/a.py, is written: total.
    TOTAL, on line 1 of p/q/r/c.py, is written: all caps total.

    3 overrides would make every name sound different. Add them to the end of your rules:
    exact _ = underscore
    name MAX_SIZE = uppercase max underscore uppercase size
    name TOTAL = uppercase total

    """
  expect_run("p", files, CommandResult { exit_code: 1, stdout })
}

test "a name rule wins, then an exact rule, and then the later word rule" with scenarios {
  source = "userID = account\nrowID = row_key\nrowId = row_tag + row_code\n"
  rules = "name userID = account\nexact ID = key\nword id = code\nword id = tag\n"
  stdout = """
    Found 3 clashes among 7 names in 1 file.

    Clash 1: 2 names sound like "account", on the same line of a.py.
    userID, on line 1, is written: u s e r, all caps i d.
    account, on line 1, is written: account.

    Clash 2: 2 names sound like "row key", on the same line of a.py.
    rowID, on line 2, is written: row, all caps i d.
    row_key, on line 2, is written: row, underscore, key.

    Clash 3: 2 names sound like "row tag", on the same line of a.py.
    rowId, on line 3, is written: row, cap i d.
    row_tag, on line 3, is written: row, underscore, tag.

    2 overrides would make every name sound different. Add them to the end of your rules:
    exact _ = underscore
    name userID = respelled account

    """
  expect_with_rules("", source, rules, CommandResult { exit_code: 1, stdout })
}

test "names that break in different places don't clash" with scenarios {
  source = "userIDs = user_ids\nपताid = पता_id\nfilename = file_name\n"
  stdout = "Found no clashes among 6 names in 1 file.\n"
  expect_run("a.py", [("a.py", source)], CommandResult { stdout })
}

test "capitals before Chinese letters hide no clash" with scenarios {
  stdout = """
    Found 1 clash among 2 names in 1 file.

    Clash 1: 2 names sound like "api 密钥", on the same line of a.py.
    API密钥, on line 1, is written: all caps api, 密钥.
    API_密钥, on line 1, is written: all caps api, underscore, 密钥.

    1 override would make every name sound different. Add it to the end of your rules:
    name API_密钥 = uppercase api underscore 密钥

    """
  expect_with_rules("", "API密钥 = API_密钥\n", "", CommandResult { exit_code: 1, stdout })
}

test "the whole report agrees with the model" (
  generated: [List<model.Name>; 3],
  chosen: List<model.Rule>,
) with scenarios {
  files = generated.map(names => names.map(name => model.spelled(name)))
  names = files.flat_map(file => file)
  rules = model.rules_text(chosen)
  expected = model.clashes(names, rules)
  with_files([("mine", rules)], () => {
    for index, file in files { write_file("f{index}.c", file.join("\n")) }
    printed = run_command("-r mine f0.c f1.c f2.c")
    expect printed.exit_code == Int(not expected.is_empty())

    paragraphs = printed.stdout.split_text("\n\n")
    listed: List<List<Text>> = paragraphs
      .filter(paragraph => paragraph.starts_with("Clash"))
      .map(paragraph => paragraph.lines()[1..].map(line => "{line.cut(',').0}").sorted())
    expect listed.sorted() == expected

    is_across = listed.map(clash => files.all(file => clash.count(name => file.has(name)) < 2))
    expect is_across.is_sorted()
    expect model.clashes(names, rules + paragraphs[paragraphs.size - 1]) == []
  })
}

// The files are below p, in the order of their names.
fn expect_plain_report(texts: [(Text, Text)], rules: Str) {
  files = texts.map(((name, text)) => File { name, folder: "/{name.cut_last('/').0}", text })
  with_files([("mine", rules)] + files.map(file => (file.name[..], file.text.bytes)), () => {
    expect run_command("-r mine p").stdout == plain_report.of(files, rules)
  })
}

// Folders come between the files of p, so it's entered more than once.
const sample_paths: List<Text> = ["p/a.c", "p/b/c.go", "p/b/d/e.py", "p/b/f.c", "p/g.c", "p/h/i.c"]

test "the report is the plain version's, for generated projects" (
  generated: [List<(samples.Parts, Bool)>; 6],
  chosen: List<samples.Rule>,
) with scenarios {
  texts = List.filled_by(sample_paths.size, index => {
    words = generated[index].map(((parts, ends_line)) => {
      samples.spelled(parts) + if ends_line { "\n" } else { " " }
    })

    (sample_paths[index], words.join(""))
  })

  expect_plain_report(texts, samples.rules_text(chosen))
}

const rules_code: [u8] = embed "../rules.stet"
const sources_code: [u8] = embed "../sources.stet"
const syntax_code: [u8] = embed "../syntax.stet"

test "the report is the plain version's, for real code" with scenarios {
  set_time_limit(120s)
  expect_plain_report(
    [
      ("p/a.stet", rules_code.utf8_lossy()),
      ("p/b/c.stet", sources_code.utf8_lossy()),
      ("p/d.stet", syntax_code.utf8_lossy()),
    ],
    each("", "word raw = quoted\nword of =\nexact Span = open\nname text = name"),
  )
}
