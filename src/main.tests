// These tests run the real main on a simulated machine.
import server/scenarios { CommandResult, run_command }

fn with_files(files: [(Str, [u8])], scene: fn()) {
  scenarios.run(main, autostart: false, files: files, scene)
}

fn refusal(message: Str) -> CommandResult {
  CommandResult { exit_code: 2, stderr: "soundalike: {message}\n" }
}

test "rules that are missing or wrong stop the run" with scenarios {
  with_files([("bad", "word a = b\nword c")], () => {
    expect run_command("-r missing") == refusal("missing: no such file or folder")
    expect run_command("-r bad")
      == refusal("line 2 of the rules: a rule needs an equals sign, as in: word cfg = config")
  })
}
