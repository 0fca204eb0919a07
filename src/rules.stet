// The user's pronunciation rules. A file of them has one on each line, and # starts a comment:
//
//     word cfg = config            # a piece of a name, whatever its capitals
//     exact ID = I D               # a piece that's written just so
//     name iOS = eye oh ess        # a whole name that's written just so
import ./flat_table { FlatTable }
import ./pieces

type Scope = word | exact | name

// `said` is in small letters, with one space between its words. It's empty for a silent rule.
type Rule { scope: Scope, written: Text, said: Text }

pub type Rules {
  text: Text,
  names: Map<Text, Text>,
  exact_pieces: Map<Text, Text>,
  word_rules: List<Rule>,
  // Positions in `word_rules`. A Map would need each piece to be copied in small letters.
  word_table: FlatTable,
}

pub table Problem | advice: Str {
  no_equals_sign  | "a rule needs an equals sign, as in: word cfg = config"
  bad_scope       | "a rule starts with word, exact or name, and then one spelling"
  not_a_piece     | "a word or exact rule is for one piece of a name; for more, use a name rule"
  not_a_name      | "a name has only letters, digits and underscores, and can't start with a digit"
  not_words       | "after the equals sign, write only letters, digits and spaces"
}

pub data BadRule { line_number: Int, problem: Problem }

// Where two rules have the same scope and spelling, the later one wins.
pub fn Rules.parse(text: Str) -> Rules {
  var names = Map<Text, Text>(), exact_pieces = Map<Text, Text>(), word_rules = List<Rule>()
  for index, line in text.trim_prefix("\u{feff}").lines() {
    (content, _) = line.cut('#')
    if content.is_blank() { continue }
    rule = parse_rule(content) catch problem { fail BadRule { line_number: index + 1, problem } }
    match rule.scope {
      :name => names[rule.written] = rule.said
      :exact => exact_pieces[rule.written] = rule.said
      :word => word_rules.push(rule)
    }
  }

  var word_table = FlatTable.new(word_rules.size)
  for position, rule in reverse word_rules {
    _ = word_table.find_or_add(
      pieces.hash_word(0, rule.written),
      position,
      later => pieces.is_same_word(word_rules[later].written, rule.written),
    )
  }

  Rules { text, names, exact_pieces, word_rules, word_table }
}

// Returns the rules as they'd be with these lines added to the end of their file.
pub fn Rules.followed_by(self, lines: [Text]) -> Rules {
  Rules.parse("{@text}\n{lines.join("\n")}")
}

fn parse_rule(line: Str) -> Rule {
  (left, some(right)) = line.cut('=') else fail Problem.no_equals_sign
  [keyword, written] = left.words().list() else fail Problem.bad_scope
  scope = Scope.from_name(keyword) else fail Problem.bad_scope
  if scope is :name {
    if not pieces.is_name(written) { fail Problem.not_a_name }
  } else if pieces.name_end(written, 0) < written.size or pieces.of(written).count() > 1 {
    fail Problem.not_a_piece
  }

  Rule { scope, written, said: parse_words(right) }
}

// The words are broken up as a name is, so "utf8" sounds the same on either side of a rule.
fn parse_words(text: Str) -> Text {
  var words = List<Text>()
  for part in text.words() {
    if pieces.name_end(part, 0) < part.size or part.has('_') { fail Problem.not_words }
    for piece in pieces.of(part) { words.push(pieces.folded(piece)) }
  }

  words.join(" ")
}

// Returns what a rule says for this whole name, if one does.
pub fn Rules.for_name(self, name: Str) -> Str? {
  from self

  (try @names.get(name))[..]
}

// Returns what a rule says for this piece, if one does. An exact rule wins over a word rule.
pub fn Rules.for_piece(self, piece: Str) -> Str? {
  from self

  if @exact_pieces.get(piece) is some(said) { return said[..] }
  if @word_rules.is_empty() { return none }
  position = try @word_table.find(
    pieces.hash_word(0, piece),
    stored => pieces.is_same_word(@word_rules[stored].written, piece),
  )

  @word_rules[position].said[..]
}
