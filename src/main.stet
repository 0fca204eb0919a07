// soundalike [--rules FILE] [--overrides | --dictionary [--merge FILE]] PATH...
import cli
import io
import parallel
import system
import ./clashes { Clash }
import ./dictionary { NoOrder }
import ./dictionary_file
import ./name_list { NameList }
import ./nearness
import ./overrides
import ./pairs { Content }
import ./project { Project }
import ./report { Subject }
import ./rules { BadRule, Rules }
import ./sources { Listing, Trouble }
import ./speech
import ./spellings { are_different }
import ./survey { Survey }

// Finds names in source files that a screen reader would speak identically.
data Options {
  paths: Paths,      // source files, or folders to search for them
  rules: cli.File?,  // your pronunciation rules
  overrides: Bool,   // print only the overrides, ready to add to your rules
  dictionary: Bool,  // print only a speech dictionary for the NVDA screen reader
  merge: cli.File?,  // with --dictionary, a dictionary whose own lines are printed too
}
  where not (dictionary and overrides), "--dictionary can't be used with --overrides",
    dictionary or merge is none, "--merge needs --dictionary"

type Paths = List<cli.File> where it.size > 0

Options is cli.Cli {
  paths as "PATH", rules as "-r --rules FILE", merge as "--merge FILE"
}

// A dictionary is merged with the text of an earlier one, which may be empty.
type Output = report | overrides | dictionary(earlier: Text)

// What a scan found. `file_count` counts the listed files that could be read.
data Findings { found: [Clash], subject: Subject, listing: read Listing, file_count: Size }

const exit_clashes: u8 = 1
const exit_trouble: u8 = 2

// Writes a line to standard error.
fn tell(message: Str) { Log.line("soundalike: {system.unquoted_line(message)}") }

// Says why the run can't go on, and returns its exit code.
fn complain(message: Str) -> u8 {
  tell(message)
  exit_trouble
}

fn run(options: Options) -> u8 {
  rules = Rules.parse(text_if_given(options.rules))
  output = choose_output(options)
  listing = sources.list(options.paths.map(file => file.path()))
  Project { names, hashes, survey, troubles } = project.scan(listing, rules)
  left_out = listing.troubles + troubles
  tell_of_unread_files(left_out, listing)
  file_count = listing.sources.size - troubles.size
  if file_count == 0 { return complain("no source files were read") }

  found = clashes.find_hashed(names, hashes, rules)
  _ = take hashes
  subject = Subject { names, files: listing.names, rules }
  print_answer(output, Findings { found, subject, listing, file_count }, survey)
  if not left_out.is_empty() { return exit_trouble }
  if found.is_empty() { 0 } else { exit_clashes }
}

fn choose_output(options: Options) -> Output {
  if options.dictionary { return :dictionary(text_if_given(options.merge)) }
  if options.overrides { :overrides } else { :report }
}

fn text_if_given(file: cli.File?) -> Text {
  if file is some(given) { io.read_text(given.path()) } else { "" }
}

fn tell_of_unread_files(left_out: [Trouble], listing: Listing) {
  for trouble in left_out { tell("left out {trouble.name}: {trouble.reason}") }
  if listing.passed_over() is some(notice) { tell(notice) }
}

fn print_answer(output: Output, findings: Findings, take survey: Survey) {
  proved require findings.subject.has_clashes(findings.found, survey)
  proved require are_different(findings.subject.names.spelled)

  Subject { names, rules, .. } = findings.subject

  // Much of the search for overrides runs on one core, so the others print the clashes meanwhile.
  // The survey is large, and is freed as soon as it isn't needed.
  (_, proposed) = parallel.both_complete(
    () => {
      places = replace(edit survey, Survey.new())
      if output is :report { start_report(findings, places) }
    },
    () => overrides.propose(names, rules, findings.found),
  )

  // The notice mustn't interrupt a report, or be lost when a dictionary is refused.
  if output is :report { print(report.advice(proposed.lines)) }
  if proposed.kept is some(kept) { tell(report.kept_words(kept)) }
  match output {
    :report => {}
    :overrides => print(report.overrides_alone(proposed.lines))
    :dictionary(earlier) => {
      entries = dictionary.make(names, rules.followed_by(proposed.overrides))
      print(dictionary_file.text(entries, earlier))
    }
  }
}

fn print(text: Str) { io.with_stdout(add => add(text)) }

fn start_report(findings: Findings, take survey: Survey) {
  proved require findings.subject.has_clashes(findings.found, survey)

  Findings { found, subject, listing, file_count } = findings
  io.with_stdout(add => {
    add(report.summary(found.size, subject.names.count(), file_count))
    print_clashes(found, subject, listing, replace(edit survey, Survey.new()))
  })
}

// If any of this output is lost, the `with_stdout` around it fails.
fn print_clashes(found: [Clash], subject: Subject, listing: Listing, take survey: Survey) {
  proved require subject.has_clashes(found, survey)

  contents: ProofOnly<List<Content>> = proof_only(survey.contents)
  folder_of = listing.sources.map(source => source.folder)
  located = nearness.locate(found, survey, folder_of, listing.tree)
  report.paragraphs(located, subject, contents, text => Stdout.write(text))
}

fn main() -> u8 {
  options = cli.read<Options>("soundalike", reject_repeats: true) catch e { return cli.report(e) }
  run(options) catch e {
    match e {
      BadRule(bad) => complain("line {bad.line_number} of the rules: {bad.problem.advice}")
      NoOrder(stuck) =>
        complain("the entries would spoil each other in a circle: {stuck.circle.join(", ")}")
      io.Error(error) => complain(error.unquoted())
    }
  }
}
