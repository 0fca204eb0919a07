// soundalike [--rules FILE] [--overrides | --dictionary [--merge FILE]] PATH...
import cli
import io
import parallel
import system
import ./clashes { Clash }
import ./dictionary { NoOrder }
import ./dictionary_file
import ./name_list { NameList }
import ./nearness
import ./overrides
import ./pairs { Content }
import ./project { Project }
import ./report { Subject }
import ./rewording { Kept }
import ./rules { BadRule, Rules }
import ./sources { Listing }
import ./speech
import ./spellings { are_different }
import ./survey { Survey }

// Finds names in source files that a screen reader would speak identically.
data Options {
  paths: Paths,      // source files, or folders to search for them
  rules: cli.File?,  // your pronunciation rules
  overrides: Bool,   // print only the overrides, ready to add to your rules
  dictionary: Bool,  // print only a speech dictionary for the NVDA screen reader
  merge: cli.File?,  // with --dictionary, a dictionary whose own lines are printed too
}
  where not (dictionary and overrides), "--dictionary can't be used with --overrides",
    dictionary or merge is none, "--merge needs --dictionary"

type Paths = List<cli.File> where it.size > 0

Options is cli.Cli {
  paths as "PATH", rules as "-r --rules FILE", merge as "--merge FILE"
}

const exit_clashes: u8 = 1
const exit_trouble: u8 = 2

fn complain(message: Str) -> u8 {
  io.report(exit_trouble, "soundalike: {system.unquoted_line(message)}")
}

fn tell_of_kept_words(kept: Kept?) {
  if kept is some(words) { _ = complain(report.kept_words(words)) }
}

fn run(options: Options) -> u8 {
  rules = Rules.parse(if options.rules is some(file) { io.read_text(file.path()) } else { "" })
  earlier = if options.merge is some(file) { io.read_text(file.path()) } else { "" }
  listing = sources.list(options.paths.map(file => file.path()))
  Project { names, hashes, survey, troubles } = project.scan(listing, rules)
  for trouble in listing.troubles + troubles {
    _ = complain("left out {trouble.name}: {trouble.reason}")
  }

  if listing.passed_over() is some(notice) { _ = complain(notice) }
  file_count = listing.sources.size - troubles.size
  if file_count == 0 { return complain("no source files were read") }

  found = clashes.find_hashed(names, hashes, rules)
  _ = take hashes
  if options.overrides {
    _ = take survey
    proposed = overrides.propose(names, rules, found)
    tell_of_kept_words(proposed.kept)
    io.with_stdout(add => add(report.overrides_alone(proposed.lines)))
  } else if options.dictionary {
    _ = take survey
    print_dictionary(found, names, rules, earlier)
  } else {
    print_report(found, Subject { names, files: listing.names, rules }, listing, survey, file_count)
  }

  if not (listing.troubles.is_empty() and troubles.is_empty()) { return exit_trouble }
  if found.is_empty() { 0 } else { exit_clashes }
}

fn print_dictionary(found: [Clash], names: NameList, rules: Rules, earlier: Str) {
  proved require clashes.are_clashes(found, speech.forms(names, rules))
  proved require are_different(names.spelled)

  proposed = overrides.propose(names, rules, found)
  tell_of_kept_words(proposed.kept)
  entries = dictionary.make(names, rules.followed_by(proposed.overrides))
  io.with_stdout(add => add(dictionary_file.text(entries, earlier)))
}

// Much of the search for overrides runs on one core, so the others print the clashes meanwhile.
fn print_report(
  found: [Clash],
  subject: Subject,
  listing: Listing,
  take survey: Survey,
  file_count: Size,
) {
  proved require subject.has_clashes(found, survey)

  var kept: Kept? = none
  io.with_stdout(add => {
    add(report.summary(found.size, subject.names.count(), file_count))
    (_, proposed) = parallel.both_complete(
      () => print_clashes(found, subject, listing, replace(edit survey, Survey.new())),
      () => overrides.propose(subject.names, subject.rules, found),
    )

    add(report.advice(proposed.lines))
    kept = proposed.kept
  })

  tell_of_kept_words(kept)
}

// If any of this output is lost, the `with_stdout` around it fails.
fn print_clashes(found: [Clash], subject: Subject, listing: Listing, take survey: Survey) {
  proved require subject.has_clashes(found, survey)

  contents: ProofOnly<List<Content>> = proof_only(survey.contents)
  folder_of = listing.sources.map(source => source.folder)
  located = nearness.locate(found, survey, folder_of, listing.tree)
  report.paragraphs(located, subject, contents, text => Stdout.write(text))
}

fn main() -> u8 {
  options = cli.read<Options>("soundalike", reject_repeats: true) catch e { return cli.report(e) }
  run(options) catch e {
    match e {
      BadRule(bad) => complain("line {bad.line_number} of the rules: {bad.problem.advice}")
      NoOrder(stuck) =>
        complain("the entries would spoil each other in a circle: {stuck.circle.join(", ")}")
      io.Error(error) => complain(error.unquoted())
    }
  }
}
