// Runs with --dictionary.
import server/scenarios { CommandResult, run_command, write_file }
import ../main { expect_run, expect_with_rules, refusal, with_files }
import ../plain/plain_dictionary
import ../plain/plain_speech
import ../plain/samples

test "a dictionary has the rules and the overrides, and adopting those doesn't change it"
    with scenarios {
  source = "user_name = userName  # UserName\nmax_size = maxSize + tax_rate\ncfg = config\n"
  rules = "word cfg = config\n"
  stdout = "# soundalike\ncfg\trespelled config\t1\t2\n"
    + "# soundalike\nmax_size\tmax underscore size\t1\t2\n"
    + "# soundalike\ntax_rate\ttax underscore rate\t1\t2\n"
    + "# soundalike\nuser_name\tuser underscore name\t1\t2\n"
  with_files([("cart.py", source), ("rules", rules)], () => {
    expect run_command("--rules rules --dictionary cart.py")
      == CommandResult { exit_code: 1, stdout }
    adopted =
      "# Overrides proposed by soundalike.\nexact _ = underscore\nname cfg = respelled config\n"
    write_file("rules", rules + adopted)
    expect run_command("--rules rules --dictionary cart.py") == CommandResult { stdout }
  })
}

test "a dictionary's entries don't spoil each other" with scenarios {
  source = "zip = api(i, p, ApiKey, tmp, tmp_dir, size, été)\n"
  rules = """
    word api = A P I
    word i = eye
    word zip = zip file
    word tmp =
    word size = Size
    word été = summer2
    name iOS = eye oh ess

    """
  stdout = "# soundalike\ni\teye\t1\t2\n"
    + "# soundalike\nApiKey\ta p i key\t1\t2\n"
    + "# soundalike\napi\ta p i\t1\t2\n"
    + "# soundalike\ntmp\t\t1\t2\n"
    + "# soundalike\ntmp_dir\tdir\t1\t2\n"
    + "# soundalike\nzip\tzip file\t1\t2\n"
    + "# soundalike\nété\tsummer 2\t1\t2\n"
  expect_with_rules("--dictionary", source, rules, CommandResult { stdout })
}

test "a rule reaches a piece beside letters that have no case" with scenarios {
  source = "api密钥 = API密钥(用户id, idデータ, id_नाम, id_größe)\n"
  stdout = "# soundalike\nAPI密钥\tuppercase api 密钥\t1\t2\n"
    + "# soundalike\nid_größe\teye dee größe\t1\t2\n"
    + "# soundalike\nid_नाम\teye dee नाम\t1\t2\n"
    + "# soundalike\nidデータ\teye dee データ\t1\t2\n"
    + "# soundalike\n用户id\t用户 eye dee\t1\t2\n"
  expect_with_rules("--dictionary", source, "word id = eye dee\n", CommandResult {
    exit_code: 1,
    stdout,
  })
}

test "a circle is named, and no dictionary is printed" with scenarios {
  rules = "word left = not right\nword right = not left\nword up = left turn\n"
  expect_with_rules(
    "--dictionary",
    "left = right + up\n",
    rules,
    refusal("the entries would spoil each other in a circle: left, right"),
  )
}

test "a dictionary is still printed when a file is left out" with scenarios {
  expect_run("--dictionary a.js gone.js", [("a.js", "let userName, user_name;\n")], CommandResult {
    exit_code: 2,
    stdout: "# soundalike\nuser_name\tuser underscore name\t1\t2\n",
    stderr: "soundalike: left out gone.js: no such file or folder\n",
  })
}

// These are words that the sample rules and the overrides say, so their entries have to come first.
const spoken_names: List<Text> = ["ks", "eightish", "é", "a", "cap", "underline", "underscore"]

test "the dictionary is the plain version's, and the reader then says what the rules do" (
  generated: List<samples.Parts>,
  chosen: List<samples.Rule>,
  is_scanned: [Bool; 7],
) with scenarios {
  var names = generated.map(parts => samples.spelled(parts))
  for at, name in spoken_names {
    if is_scanned[at] { names.push(name) }
  }

  names = Set.of(names).keys()
  rules = samples.rules_text(chosen)
  with_files([("a.c", names.join(" ")), ("mine", rules)], () => {
    proposed = run_command("-r mine --overrides a.c")
    adopted = rules + proposed.stdout
    printed = run_command("-r mine --dictionary a.c")
    stdout = plain_dictionary.text(names, adopted) else {
      expect printed.exit_code == 2 and printed.stdout == "" and printed.stderr.contains("circle")
      return
    }

    expect printed == CommandResult { exit_code: proposed.exit_code, stdout }
    heard = names.map(name => plain_dictionary.heard(name, printed.stdout))
    expect heard == names.map(name => plain_speech.text(name, plain_speech.Rules.parse(adopted)))
    expect Set.of(heard).size == names.size

    write_file("mine", adopted)
    expect run_command("-r mine --dictionary a.c") == CommandResult { stdout }
  })
}
