// The words that a run's overrides add: the usual ones, and the user's own.
import server/scenarios { CommandResult, run_command, write_file }
import ../main { expect_run, expect_with_rules, refusal, with_files }
import ../markers { Mark }
import ../model

test "a marker has a stand-in if a name is spoken with its word" with scenarios {
  source = "body = f\"BODY \{Body(bottle_cap)} \{\{Bottle_Cap}}\"\n"
  stdout = "# Overrides proposed by soundalike.\nname Body = capital body\n"
  expect_run("--overrides a.py", [("a.py", source)], CommandResult { exit_code: 1, stdout })
}

test "a marker line changes the report's overrides, and not its descriptions" with scenarios {
  stdout = """
    Found 1 clash among 3 names in 1 file.

    Clash 1: 2 names sound like "body", on the same line of a.py.
    body, on line 1, is written: body.
    Body, on line 1, is written: cap body.

    1 override would make every name sound different. Add it to the end of your rules:
    name Body = big body

    """
  expect_with_rules("", "body = Body(cap)\n", "marker cap = big\n", CommandResult {
    exit_code: 1,
    stdout,
  })
}

test "a dictionary has the user's own markers" with scenarios {
  source = "user_name = userName\nmax_size = maxSize + tax_rate\nurl = URL\n"
  rules = "marker underscore = bar\nmarker uppercase = loud\n"
  stdout = "# soundalike\nURL\tloud url\t1\t2\n"
    + "# soundalike\nmax_size\tmax bar size\t1\t2\n"
    + "# soundalike\ntax_rate\ttax bar rate\t1\t2\n"
    + "# soundalike\nuser_name\tuser bar name\t1\t2\n"
  expect_with_rules("--dictionary", source, rules, CommandResult { exit_code: 1, stdout })
}

test "the later marker line wins, and a marker with none has its usual word" with scenarios {
  source = "url = URL + Url\ncfg = config\n"
  rules = "marker cap = big\nword cfg = config\n  marker  cap=ÉLEVÉ  # the later one\n"
  stdout = "# Overrides proposed by soundalike.\n"
    + "name URL = uppercase url\nname Url = élevé url\nname cfg = respelled config\n"
  expect_with_rules("--overrides", source, rules, CommandResult { exit_code: 1, stdout })
}

test "no other rule applies to a marker's word" with scenarios {
  rules = "word cfg = config\nword conf = config\nword short = brief\nmarker respelled = short\n"
    + "marker variant = take\nmarker numeral = num\nmarker lowercase = low\n"
  stdout = "# Overrides proposed by soundalike.\n"
    + "name cfg = short config\nname conf = short config take 2\n"
  expect_with_rules("--overrides", "cfg = conf + config\n", rules, CommandResult {
    exit_code: 1,
    stdout,
  })
}

test "no dictionary entry applies to a marker's word" with scenarios {
  rules = "marker cap = big\nword big = large\n"
  stdout = "# soundalike\nbig\tlarge\t1\t2\n# soundalike\nBody\tbig body\t1\t2\n"
  expect_with_rules("--dictionary", "body = Body(big)\n", rules, CommandResult {
    exit_code: 1,
    stdout,
  })
}

test "overrides that were adopted keep their words" with scenarios {
  rules = "name Body = capital body\nmarker cap = big\n"
  stdout = "# soundalike\nBody\tcapital body\t1\t2\n"
  expect_with_rules("--dictionary", "body = Body(cap)\n", rules, CommandResult { stdout })
}

test "a bad marker line stops the run, and the message says what to write" with scenarios {
  marker =
    "after marker, write underscore, cap, uppercase, respelled, numeral, lowercase or variant"
  word = "after the equals sign, write one word, all in small letters, as in: marker cap = big"
  (options, rules, line, advice) = each(
    ("", "marker cap = big\nmarker capital = tall\n", 2, marker),
    ("", "marker underscore = bar\n\nmarker cap = bigOne\n", 3, word),
    ("--overrides", "marker underscore = bar\nmarker cap =\nmarker cap = big\n", 2, word),
  )

  expect_with_rules(options, "body = Body\n", rules, refusal("line {line} of the rules: {advice}"))
}

test "the user is told when a marker word gives way, whatever is printed" with scenarios {
  full_report = """
    Found 2 clashes among 5 names in 1 file.

    Clash 1: 2 names sound like "body", on the same line of a.py.
    body, on line 1, is written: body.
    Body, on line 1, is written: cap body.

    Clash 2: 2 names sound like "url", on the same line of a.py.
    url, on line 2, is written: url.
    Url, on line 2, is written: cap url.

    2 overrides would make every name sound different. Add them to the end of your rules:
    name Body = cap body
    name Url = big url

    """
  (options, stdout) = each(
    ("", full_report),
    (
      "--overrides",
      "# Overrides proposed by soundalike.\nname Body = cap body\nname Url = big url\n",
    ),
    ("--dictionary", "# soundalike\nBody\tcap body\t1\t2\n# soundalike\nUrl\tbig url\t1\t2\n"),
  )

  stderr = "soundalike: kept the usual words in 1 override, since Body would sound like big_body\n"
  source = "body = Body(big_body)\nurl = Url\n"
  expect_with_rules(options, source, "marker cap = big\n", CommandResult {
    exit_code: 1,
    stdout,
    stderr,
  })
}

test "marker lines change nothing in a report but what its overrides say" (
  generated: List<model.Name>,
  chosen: List<model.Rule>,
  own: List<(Mark, Bool)>,
) with scenarios {
  source = generated.map(name => model.spelled(name)).join("\n") + " ab Ab AB c_ab"
  rules = model.rules_text(chosen)
  lines = own.map(((mark, is_cap)) => "marker {mark.name} = {if is_cap { "cap" } else { "c" }}\n")
  with_files([("a.c", source), ("without", rules), ("with", rules + lines.join(""))], () => {
    (before, after) = (run_command("-r without a.c"), run_command("-r with a.c"))
    expect after.exit_code == before.exit_code
    expect after.stdout.lines().map(line => line.cut('=').0)
      == before.stdout.lines().map(line => line.cut('=').0)

    // Words that no name has never give way, so they show where the user's are wanted.
    write_file(
      "unheard",
      rules + own.map(((mark, _)) => "marker {mark.name} = my{mark.name}\n").join(""),
    )
    var wanted = run_command("-r unheard a.c").stdout
    for (mark, is_cap) in reverse own {
      wanted = wanted.replace("my{mark.name}", if is_cap { "cap" } else { "c" })
    }

    count = wanted.lines().count(line => not after.stdout.lines().has(line))
    start = "soundalike: kept the usual words in {count.with_noun("override")}"
    expect after.stderr.lines().map(line => "{line.cut(',').0}")
      == if count == 0 { [] } else { [start] }
  })
}
