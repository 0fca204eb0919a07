// The user's pronunciation rules. A file of them has one on each line, and # starts a comment:
//
//     word cfg = config            # a piece of a name, whatever its capitals
//     exact ID = I D               # a piece that's written just so
//     name iOS = eye oh ess        # a whole name that's written just so
//     marker cap = big             # the user's own word for overrides to add
import ./markers { Mark }
import ./name_list { Name }
import ./pieces
import ./rule_book { RuleBook, Saying }
import ./shortcuts
import ./spoken { Rule, Scope }
import ./steps { StepTable }
import ./words

pub type Rules {
  pub readonly book: RuleBook,
  pub readonly is_underscore_heard: Bool,
  // This has every piece that has a rule and a `words.short_form`, in each case that it can be in.
  pub readonly steps: StepTable,
  // These are in small letters. They aren't in the book, since no name is spoken by them.
  pub readonly own_words: Map<Mark, Text>,
}
  claim @is_underscore_heard == (spoken.piece_sound("_", @book.listed).size > 0)
  claim shortcuts.are_right(@steps.shortcuts[1..], @book.listed)
  claim shortcuts.are_complete(@steps.shortcuts[1..], @book.listed)

// The rules in order, for claims.
pub spec fn Rules.listed(self) -> [Rule] { @book.listed }

pub table Problem | advice: Str {
  no_equals_sign  | "a rule needs an equals sign, as in: word cfg = config"
  bad_scope       | "a rule starts with word, exact, name or marker, and then one spelling"
  not_a_piece     | "a word or exact rule is for one piece of a name; for more, use a name rule"
  not_a_name      | "a name has only letters, digits and underscores, and can't start with a digit"
  not_words       | "after the equals sign, write only letters, digits and spaces"
  not_a_marker    | "after marker, write underscore, cap, uppercase, respelled, numeral, lowercase or variant"
  not_one_word    | "after the equals sign, write one word, all in small letters, as in: marker cap = big"
}

pub data BadRule { line_number: Int, problem: Problem }

// A rule as it's written on one line. Its words are in small letters.
pub data Written { scope: Scope, spelling: Text, words: List<Text> }

type Line = pronunciation(Written) | marker(Mark, Text) | blank

pub spec fn Written.rule(self) -> Rule {
  Rule { scope: @scope, written: @spelling.bytes, words: @words.map(word => pieces.heard(word)) }
}

pub fn Written.line(self) -> Text { "{@scope.name} {@spelling} = {@words.join(" ")}" }

pub spec fn as_rules(lines: [Written]) -> [Rule] { lines.map(line => line.rule()) }

pub fn Rules.empty() -> Rules {
  claim result.listed().size == 0

  from_book(RuleBook.new(), Map())
}

pub fn Rules.parse(text: Str) -> Rules {
  var book = RuleBook.new(), own_words = Map<Mark, Text>()
  for index, source in text.trim_prefix("\u{feff}").lines() {
    line = read_line(source) catch problem { fail BadRule { line_number: index + 1, problem } }
    match line {
      :pronunciation(rule) => book.add(rule.scope, Name.of(rule.spelling), rule.words)
      :marker(mark, word) => own_words[mark] = word
      :blank => {}
    }
  }

  from_book(book, own_words)
}

// Reads one line just as the user's next run would, at the end of their file. Returns none unless
// it's a pronunciation.
pub fn read_back(text: Str) -> Written? {
  if text.has('\n') { return none }
  line = read_line(text) catch _ { return none }
  if take line is :pronunciation(rule) { rule } else { none }
}

// Returns the rules as they'd be with more added to the end of their file.
pub fn Rules.followed_by(self, more: [Written]) -> Rules {
  claim result.listed() == @listed() + as_rules(more)

  var book = copy @book
  for index, line in more {
    invariant book.listed == @listed() + as_rules(more)[..index]

    book.add(line.scope, Name.of(line.spelling), line.words)
  }

  from_book(book, @own_words)
}

fn from_book(take book: RuleBook, take own_words: Map<Mark, Text>) -> Rules {
  claim result.listed() == book.listed

  underscore = Name.of("_")
  is_underscore_heard =
    book.for_piece(underscore, words.key(underscore)) is some(saying) and saying.first < saying.end
  Rules { is_underscore_heard, steps: StepTable.of(shortcuts.all(book)), book, own_words }
}

fn read_line(line: Str) -> Line {
  (content, _) = line.cut('#')
  if content.is_blank() { return :blank }
  (left, some(right)) = content.cut('=') else fail Problem.no_equals_sign
  head = left.words().list()
  if head is ["marker", ..] {
    [_, name] = head else fail Problem.not_a_marker
    mark = Mark.from_name(name) else fail Problem.not_a_marker
    return :marker(mark, one_word_in(right) else fail Problem.not_one_word)
  }

  [keyword, written] = head else fail Problem.bad_scope
  scope = Scope.from_name(keyword) else fail Problem.bad_scope
  if scope is :name {
    if not pieces.is_name(written) { fail Problem.not_a_name }
  } else if pieces.name_end(written, 0) < written.size or pieces.of(written).count() > 1 {
    fail Problem.not_a_piece
  }

  :pronunciation(Written { scope, spelling: written, words: words_in(right) })
}

// Digits are always a piece of their own, and can't start a name.
fn one_word_in(text: Str) -> Text? {
  said = words_in(text) catch _ { return none }
  if said is [word] and pieces.is_name(word) { word } else { none }
}

// The words are broken up as a name is, so "utf8" sounds the same on either side of a rule.
fn words_in(text: Str) -> List<Text> {
  var said = List<Text>()
  for part in text.words() {
    if pieces.name_end(part, 0) < part.size or part.has('_') { fail Problem.not_words }
    for piece in pieces.of(part) { said.push(pieces.folded(piece)) }
  }

  said
}

// Returns what a rule says for this whole name, if one does.
pub inline fn Rules.for_name(self, name: Name) -> Saying? { @book.for_name(name) }

// Returns what a rule says for this piece, if one does.
pub inline fn Rules.for_piece(self, piece: Name) -> Saying? {
  @book.for_piece(piece, words.key(piece))
}

pub fn Rules.said_by(self, saying: Saying) -> List<Text> {
  List.filled_by(saying.end - saying.first, k => @book.said.list.text_at(saying.first + k))
}
