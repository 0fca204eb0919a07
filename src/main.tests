// Runs the real main on a simulated machine. The tests here are of the command line itself, and
// those in end_to_end/ use these helpers for one subject each.
import server/scenarios { CommandResult, run_command, start_command, write_file }

pub fn with_files(files: [(Str, [u8])], scene: fn()) {
  scenarios.run(main, autostart: false, files: files, scene)
}

pub fn expect_run(arguments: Str, files: [(Str, [u8])], expected: CommandResult) {
  with_files(files, () => { expect run_command(arguments) == expected })
}

// Runs the command on a file a.py, with these rules.
pub fn expect_with_rules(options: Str, source: Str, rules: Str, expected: CommandResult) {
  expect_run("--rules rules {options} a.py", [("a.py", source), ("rules", rules)], expected)
}

pub fn refusal(message: Str) -> CommandResult {
  CommandResult { exit_code: 2, stderr: "soundalike: {message}\n" }
}

test "rules that are missing or wrong stop the run" with scenarios {
  with_files([("bad", "word a = b\nword c")], () => {
    expect run_command("-r missing a.c") == refusal("missing: no such file or folder")
    expect run_command("-r bad -r bad a.c") == refusal("--rules was given twice (see --help)")
    expect run_command("-r bad a.c")
      == refusal("line 2 of the rules: a rule needs an equals sign, as in: word cfg = config")
  })
}

test "a word rule for several pieces stops the run, and comments count as lines" with scenarios {
  rules = "# Mine\nword cfg = config\nword fileName = file\n"
  advice = "a word or exact rule is for one piece of a name; for more, use a name rule"
  expect_with_rules("", "body = Body\n", rules, refusal("line 3 of the rules: {advice}"))
}

test "the overrides can be appended to the rules, and then nothing clashes" with scenarios {
  rules = "word cfg = config"
  with_files([("a.go", "cfg config Config"), ("mine", rules)], () => {
    printed = run_command("-r mine --overrides a.go")
    expect printed.exit_code == 1
    write_file("mine", rules + printed.stdout)
    expect run_command("-r mine --overrides a.go") == CommandResult {}
  })
}

test "a reader that goes away ends the tool with 141" with scenarios {
  with_files([("a.c", "x")], () => {
    process = start_command("a.c")
    process.close_output()
    expect process.wait_for_exit(1m) == 141
  })
}

test "options that don't go together are refused" with scenarios {
  with_files([("a.c", "a A")], () => {
    expect run_command("--dictionary --overrides a.c")
      == refusal("--dictionary can't be used with --overrides (see --help)")
    expect run_command(each("--merge a.c a.c", "--overrides --merge a.c a.c"))
      == refusal("--merge needs --dictionary (see --help)")
  })
}
