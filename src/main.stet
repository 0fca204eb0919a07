// soundalike [--rules FILE] [--overrides] PATH...
import cli
import io
import system
import ./clashes
import ./nearness { Located }
import ./overrides
import ./project { Project }
import ./report
import ./rules { BadRule, Rules }
import ./sources { Trouble }

// Finds names in source files that a screen reader would speak identically.
data Options {
  paths: Paths,      // source files, or folders to search for them
  rules: cli.File?,  // your pronunciation rules
  overrides: Bool,   // print only the overrides, ready to add to your rules
}

type Paths = List<cli.File> where it.size > 0

Options is cli.Cli { paths as "PATH", rules as "-r --rules FILE" }

const exit_clashes: u8 = 1
const exit_trouble: u8 = 2

fn complain(message: Str) -> u8 {
  io.report(exit_trouble, "soundalike: {system.unquoted_line(message)}")
}

fn run(options: Options) -> u8 {
  rules = Rules.parse(if options.rules is some(file) { io.read_text(file.path()) } else { "" })
  scanned = project.scan(sources.list(options.paths.map(file => file.path())))
  for trouble in scanned.troubles { _ = complain("left out {trouble.name}: {trouble.reason}") }
  if scanned.files.is_empty() { return complain("no source files were read") }

  found = clashes.find(scanned.names.list, rules)
  proposed = overrides.propose(scanned.names.list, rules, found)
  if options.overrides {
    io.with_stdout(add => add(report.overrides_alone(proposed)))
  } else {
    print_report(scanned, rules, scanned.locate(found), proposed)
  }

  if not scanned.troubles.is_empty() { return exit_trouble }
  if found.is_empty() { 0 } else { exit_clashes }
}

fn print_report(scanned: Project, rules: Rules, located: [Located], proposed: [Text]) {
  file_names = scanned.files.map(file => file.source.name[..])
  io.with_stdout(add => {
    add(report.summary(located.size, scanned.names.count(), scanned.files.size))
    for index, clash in located { add(report.paragraph(index + 1, clash, file_names, rules)) }
    add(report.advice(proposed))
  })
}

fn main() -> u8 {
  options = cli.read<Options>("soundalike", reject_repeats: true) catch e { return cli.report(e) }
  run(options) catch e {
    match e {
      BadRule(bad) => complain("line {bad.line_number} of the rules: {bad.problem.advice}")
      Trouble(trouble) => complain("couldn't finish with {trouble.name}: {trouble.reason}")
      io.Error(error) => complain(error.unquoted())
    }
  }
}
