// soundalike [--rules FILE]
import cli
import io
import system
import ./rules { BadRule, Rules }

// Finds names in source files that a screen reader would speak identically.
data Options {
  rules: cli.File?,  // your pronunciation rules
}

Options is cli.Cli { rules as "-r --rules FILE" }

const exit_trouble: u8 = 2

fn complain(message: Str) -> u8 {
  io.report(exit_trouble, "soundalike: {system.unquoted_line(message)}")
}

fn main() -> u8 {
  options = cli.read<Options>("soundalike") catch e { return cli.report(e) }
  file = options.rules else return 0
  _ = Rules.parse(io.read_text(file.path())) catch e {
    return match e {
      BadRule(bad) => complain("line {bad.line_number} of the rules: {bad.problem.advice}")
      io.Error(error) => complain(error.unquoted())
    }
  }

  0
}
