// soundalike [--rules FILE] [--overrides] PATH...
import cli
import io
import system
import ./clashes
import ./nearness
import ./overrides
import ./project
import ./report
import ./rules { BadRule, Rules }
import ./sources

// Finds names in source files that a screen reader would speak identically.
data Options {
  paths: Paths,      // source files, or folders to search for them
  rules: cli.File?,  // your pronunciation rules
  overrides: Bool,   // print only the overrides, ready to add to your rules
}

type Paths = List<cli.File> where it.size > 0

Options is cli.Cli { paths as "PATH", rules as "-r --rules FILE" }

const exit_clashes: u8 = 1
const exit_trouble: u8 = 2

fn complain(message: Str) -> u8 {
  io.report(exit_trouble, "soundalike: {system.unquoted_line(message)}")
}

fn run(options: Options) -> u8 {
  rules = Rules.parse(if options.rules is some(file) { io.read_text(file.path()) } else { "" })
  listing = sources.list(options.paths.map(file => file.path()))
  scanned = project.scan(listing, rules)
  troubles = listing.troubles + scanned.troubles
  for trouble in troubles { _ = complain("left out {trouble.name}: {trouble.reason}") }
  file_count = listing.sources.size - scanned.troubles.size
  if file_count == 0 { return complain("no source files were read") }

  names = scanned.names
  found = clashes.find(names, rules)
  proposed = overrides.propose(names, rules, found)
  if options.overrides {
    io.with_stdout(add => add(report.overrides_alone(proposed)))
  } else {
    folder_of = listing.sources.map(source => source.folder)
    located = nearness.locate(found, scanned.survey, folder_of, listing.tree)
    file_names = listing.sources.map(source => source.name[..])
    io.with_stdout(add => {
      add(report.summary(found.size, names.count(), file_count))
      for index, clash in located {
        add(report.paragraph(index + 1, clash, names, file_names, rules))
      }

      add(report.advice(proposed))
    })
  }

  if not troubles.is_empty() { return exit_trouble }
  if found.is_empty() { 0 } else { exit_clashes }
}

fn main() -> u8 {
  options = cli.read<Options>("soundalike", reject_repeats: true) catch e { return cli.report(e) }
  run(options) catch e {
    match e {
      BadRule(bad) => complain("line {bad.line_number} of the rules: {bad.problem.advice}")
      io.Error(error) => complain(error.unquoted())
    }
  }
}
