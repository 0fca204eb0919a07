// soundalike [--rules FILE] [--overrides] PATH...
import cli
import io
import parallel
import system
import ./clashes { Clash }
import ./nearness
import ./overrides
import ./project { Project }
import ./report
import ./rules { BadRule, Rules }
import ./sources { Listing }

// Finds names in source files that a screen reader would speak identically.
data Options {
  paths: Paths,      // source files, or folders to search for them
  rules: cli.File?,  // your pronunciation rules
  overrides: Bool,   // print only the overrides, ready to add to your rules
}

type Paths = List<cli.File> where it.size > 0

Options is cli.Cli { paths as "PATH", rules as "-r --rules FILE" }

const exit_clashes: u8 = 1
const exit_trouble: u8 = 2

fn complain(message: Str) -> u8 {
  io.report(exit_trouble, "soundalike: {system.unquoted_line(message)}")
}

fn run(options: Options) -> u8 {
  rules = Rules.parse(if options.rules is some(file) { io.read_text(file.path()) } else { "" })
  listing = sources.list(options.paths.map(file => file.path()))
  scanned = project.scan(listing, rules)
  troubles = listing.troubles + scanned.troubles
  for trouble in troubles { _ = complain("left out {trouble.name}: {trouble.reason}") }
  file_count = listing.sources.size - scanned.troubles.size
  if file_count == 0 { return complain("no source files were read") }

  found = clashes.find_hashed(scanned.names, scanned.hashes, rules)
  io.with_stdout(add => {
    if options.overrides {
      return add(report.overrides_alone(overrides.propose(scanned.names, rules, found)))
    }

    // Much of the search for overrides runs on one core, so the others print the clashes meanwhile.
    add(report.summary(found.size, scanned.names.count(), file_count))
    (_, proposed) = parallel.both_complete(
      () => print_clashes(found, listing, scanned, rules),
      () => overrides.propose(scanned.names, rules, found),
    )

    add(report.advice(proposed))
  })

  if not troubles.is_empty() { return exit_trouble }
  if found.is_empty() { 0 } else { exit_clashes }
}

// If any of this output is lost, the `with_stdout` around it fails.
fn print_clashes(found: [Clash], listing: Listing, scanned: Project, rules: Rules) {
  folder_of = listing.sources.map(source => source.folder)
  located = nearness.locate(found, scanned.survey, folder_of, listing.tree)
  report.paragraphs(
    located,
    report.Subject { names: scanned.names, files: listing.names, rules },
    text => Stdout.write(text),
  )
}

fn main() -> u8 {
  options = cli.read<Options>("soundalike", reject_repeats: true) catch e { return cli.report(e) }
  run(options) catch e {
    match e {
      BadRule(bad) => complain("line {bad.line_number} of the rules: {bad.problem.advice}")
      io.Error(error) => complain(error.unquoted())
    }
  }
}
