// The user's pronunciation rules. A file of them has one on each line, and # starts a comment:
//
//     word cfg = config            # a piece of a name, whatever its capitals
//     exact ID = I D               # a piece that's written just so
//     name iOS = eye oh ess        # a whole name that's written just so
import ./flat_table { FlatTable, mix }
import ./key_filter { KeyFilter }
import ./name_list { Name, NameList }
import ./pieces
import ./spellings { Spellings }
import ./steps { Shortcut, Step, StepTable }
import ./words

type Scope = word | exact | name

// What a rule says is the words at these positions in `Rules.said`. A silent rule has none.
pub data Saying { first: Size, end: Size }

// Rules that are for one spelling each.
type ExactRules { written: Spellings = Spellings.new(), sayings: List<Saying> = [] }

// Rules that ignore case. The table has positions in the two lists.
type WordRules {
  written: NameList = NameList.new(),
  sayings: List<Saying> = [],
  table: FlatTable = FlatTable.new(0),
}

pub type Rules {
  // These words are in small letters, and each has its `words.key`.
  pub readonly said: NameList = NameList.new(),
  pub readonly said_keys: List<u64> = [],
  pub readonly is_underscore_heard: Bool = false,
  // This has every piece that has a rule and a `words.short_form`, in each case that it can be in.
  pub readonly steps: StepTable = StepTable.of([]),
  names: ExactRules = ExactRules {},
  exact_pieces: ExactRules = ExactRules {},
  word_rules: WordRules = WordRules {},
  // Most names and pieces have no rule, which these tell without a search.
  name_filter: KeyFilter = KeyFilter.new(),
  piece_filter: KeyFilter = KeyFilter.new(),
}

pub table Problem | advice: Str {
  no_equals_sign  | "a rule needs an equals sign, as in: word cfg = config"
  bad_scope       | "a rule starts with word, exact or name, and then one spelling"
  not_a_piece     | "a word or exact rule is for one piece of a name; for more, use a name rule"
  not_a_name      | "a name has only letters, digits and underscores, and can't start with a digit"
  not_words       | "after the equals sign, write only letters, digits and spaces"
}

pub data BadRule { line_number: Int, problem: Problem }

pub fn Rules.parse(text: Str) -> Rules { Rules {}.followed_by(text.trim_prefix("\u{feff}")) }

// Returns the rules as they'd be with this text added to the end of their file. Where two rules
// have the same scope and spelling, the later one wins.
pub fn Rules.followed_by(take self, text: Str) -> Rules {
  for index, line in text.lines() {
    (content, _) = line.cut('#')
    if content.is_blank() { continue }
    @add(content) catch problem { fail BadRule { line_number: index + 1, problem } }
  }

  @is_underscore_heard = @for_piece(Name.of("_")) is some(saying) and saying.first < saying.end
  @steps = StepTable.of(@shortcuts())
  self
}

// A piece in ASCII is in small letters, in capitals, or capitalized.
fn Rules.shortcuts(self) -> List<Shortcut> {
  var found = List<Shortcut>()
  for position, saying in @exact_pieces.sayings {
    piece = @exact_pieces.written.list.at(position)
    if words.short_form(piece) is none { continue }
    found.push(Shortcut { piece: piece.head(), step: @step_of(saying) })
  }

  for position, saying in @word_rules.sayings {
    word = pieces.folded(@word_rules.written.text_at(position))
    if word.size > 8 or not word.bytes.is_ascii() { continue }
    var forms: List<Text> = [word]
    forms.push_unique(word.upper_ascii())
    forms.push_unique(word[..1].upper_ascii() + word[1..])
    for form in forms {
      if @exact_pieces.get(Name.of(form)) is not none { continue }
      found.push(Shortcut { piece: Name.of(form).head(), step: @step_of(saying) })
    }
  }

  found
}

pub fn Rules.step_of(self, saying: Saying) -> Step {
  var step = Step {}
  for key in @said_keys[saying.first..saying.end] { step = step.then(Step.of_word(key)) }
  step
}

fn Rules.add(edit self, line: Str) {
  (left, some(right)) = line.cut('=') else fail Problem.no_equals_sign
  [keyword, written] = left.words().list() else fail Problem.bad_scope
  scope = Scope.from_name(keyword) else fail Problem.bad_scope
  name = Name.of(written)
  if scope is :name {
    if not pieces.is_name(written) { fail Problem.not_a_name }
    @name_filter.add(name_key(name))
  } else {
    if pieces.name_end(written, 0) < written.size or pieces.of(written).count() > 1 {
      fail Problem.not_a_piece
    }

    @piece_filter.add(words.key(name))
  }

  saying = @add_words(right)
  match scope {
    :name => @names.put(name, saying)
    :exact => @exact_pieces.put(name, saying)
    :word => @word_rules.put(name, saying)
  }
}

// The words are broken up as a name is, so "utf8" sounds the same on either side of a rule.
fn Rules.add_words(edit self, text: Str) -> Saying {
  first = @said.count()
  for part in text.words() {
    if pieces.name_end(part, 0) < part.size or part.has('_') { fail Problem.not_words }
    for piece in pieces.of(part) {
      @said.push(Name.of(pieces.folded(piece)))
      @said_keys.push(words.key(@said.at(@said_keys.size)))
    }
  }

  Saying { first, end: @said.count() }
}

// Returns what a rule says for this whole name, if one does.
pub inline fn Rules.for_name(self, name: Name) -> Saying? {
  if @name_filter.may_have(name_key(name)) { @names.get(name) } else { none }
}

// Returns what a rule says for this piece, if one does. An exact rule wins over a word rule.
pub inline fn Rules.for_piece(self, piece: Name) -> Saying? { @for_key(piece, words.key(piece)) }

// The same, for a caller that has the piece's `words.key`.
pub inline fn Rules.for_key(self, piece: Name, key: u64) -> Saying? {
  if not @piece_filter.may_have(key) { return none }
  @exact_pieces.get(piece) else @word_rules.sayings[try @word_rules.find(piece, key)]
}

// Returns the words with spaces between them.
pub fn Rules.text_of(self, saying: Saying) -> Text {
  List.filled_by(saying.end - saying.first, k => @said.at(saying.first + k).text()).join(" ")
}

fn ExactRules.put(edit self, name: Name, saying: Saying) {
  position = @written.add(name)
  if position < @sayings.size { @sayings[position] = saying } else { @sayings.push(saying) }
}

inline fn ExactRules.get(self, name: Name) -> Saying? { @sayings[try @written.find(name)] }

fn WordRules.put(edit self, word: Name, saying: Saying) {
  key = words.key(word)
  if @find(word, key) is some(position) {
    @sayings[position] = saying
    return
  }

  if @table.room == 0 {
    @table.grow(position => mix(0, words.key(@written.at(position))))
  }

  _ = @table.find_or_add(mix(0, key), @sayings.size, _ => false)
  @written.push(word)
  @sayings.push(saying)
}

inline fn WordRules.find(self, word: Name, key: u64) -> Size? {
  @table.find(mix(0, key), position => words.are_same(@written.at(position), word))
}

inline fn name_key(name: Name) -> u64 {
  name.head() +% name.part(max(name.size - 8, 0), name.size).head().rotate_left(29)
}
