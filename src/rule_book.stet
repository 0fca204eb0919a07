// Holds the rules, and finds the one for a name or a piece.
import ./flat_table { FlatTable, mix }
import ./key_filter { KeyFilter }
import ./name_list { Name, NameList, head_of }
import ./pieces { heard }
import ./spellings { Spellings }
import ./spoken { Rule, Scope, Sound, rule_for, rule_for_piece }
import ./words { key_of }

// What a rule says is the words at these positions in `Said`. A silent rule has none.
pub data Saying { first: Size, end: Size }

// The words of all the rules, each with its `words.key`. `sound` has them too, for claims.
pub type Said {
  pub readonly list: NameList = NameList.new(),
  pub readonly keys: List<u64> = [],
  pub readonly sound: ProofOnly<Sound> = proof_only([]),
}
  claim @list.spelled.size == @sound.size and @keys.size == @sound.size
  claim every word in @list.spelled { is_utf8(word) }
  claim every at, word in @sound {
    word == heard(@list.spelled[at]) and @keys[at] == key_of(word)
  }

// Whether a rule was found just if there is one, and has its words.
pub spec fn says(said: Sound, found: Saying?, expected: Sound?) -> Bool {
  saying = found else return expected is none
  saying.first <= saying.end <= said.size and expected == said[saying.first..saying.end]
}

fn Said.add(edit self, more: [Text]) -> Saying {
  claim @sound == old @sound + more.map(word => heard(word))
  claim result.first == (old @sound).size and result.end == @sound.size

  first = @keys.size
  for word in more {
    key = words.key(Name.of(word))
    @list.push(Name.of(word))
    @keys.push(key)
    @sound = proof_only(@sound + [heard(word)])
  }

  Saying { first, end: @keys.size }
}

// Rules that are for one spelling each.
type ExactRules { written: Spellings = Spellings.new(), sayings: List<Saying> = [] }
  claim @sayings.size == @written.list.spelled.size

spec fn ExactRules.saying(self, written: [u8]) -> Saying? {
  @sayings.get(try @written.list.spelled.find(written))
}

fn ExactRules.put(edit self, name: Name, saying: Saying) {
  claim every other: List<u8> {
    @saying(other) == if other == name.spelled() { some(saying) } else { (old self).saying(other) }
  }

  position = @written.add(name)
  if position < @sayings.size { @sayings[position] = saying } else { @sayings.push(saying) }
}

inline fn ExactRules.get(self, name: Name) -> Saying? {
  claim result == @saying(name.spelled())

  @sayings[try @written.find(name)]
}

// Rules that ignore case. The table has positions in the two lists.
type WordRules {
  written: NameList = NameList.new(),
  sayings: List<Saying> = [],
  table: FlatTable = FlatTable.new(0),
}
  claim @sayings.size == @written.spelled.size
  claim every position, _ in @table.stored { position < @sayings.size }
  claim every position, word in @written.spelled {
    @table.stored.get(position) == mix(0, key_of(heard(word)))
      and every earlier in 0..position { heard(@written.spelled[earlier]) != heard(word) }
  }

spec fn WordRules.position(self, word: [u8]) -> Int? {
  @written.spelled.find_where(each => heard(each) == heard(word))
}

spec fn WordRules.saying(self, word: [u8]) -> Saying? { @sayings.get(try @position(word)) }

fn WordRules.put(edit self, word: Name, saying: Saying) {
  claim every other: List<u8> {
    @saying(other)
      == if heard(other) == heard(word.spelled()) { some(saying) } else { (old self).saying(other) }
  }

  key = words.key(word)
  if @find(word, key) is some(position) {
    @sayings[position] = saying
    return
  }

  if @table.room == 0 {
    @table.grow(position => mix(0, words.key(@written.at(position))))
  }

  _ = @table.find_or_add(mix(0, key), @sayings.size, _ => false)
  @written.push(word)
  @sayings.push(saying)
}

inline fn WordRules.find(self, word: Name, key: u64) -> Size? {
  proved require key == key_of(heard(word.spelled()))
  claim result == @position(word.spelled())

  @table.find(mix(0, key), position => words.are_same(@written.at(position), word))
}

// `listed` has the rules in the order that they were added, for claims.
pub type RuleBook {
  pub readonly said: Said = Said {},
  pub readonly listed: ProofOnly<List<Rule>> = proof_only([]),
  names: ExactRules = ExactRules {},
  exact_pieces: ExactRules = ExactRules {},
  word_rules: WordRules = WordRules {},
  // Most names and pieces have no rule, which these tell without a search.
  name_filter: KeyFilter = KeyFilter.new(),
  piece_filter: KeyFilter = KeyFilter.new(),
}
  claim every written: List<u8> {
    says(@said.sound, @names.saying(written), rule_for(@listed, :name, written))
  }
  claim every written: List<u8> {
    says(@said.sound, @exact_pieces.saying(written), rule_for(@listed, :exact, written))
  }
  claim every written: List<u8> {
    says(@said.sound, @word_rules.saying(written), rule_for(@listed, :word, written))
  }
  claim every name: List<u8> {
    rule_for(@listed, :name, name) is none or @name_filter.may_have(name_key_of(name))
  }
  claim every piece: List<u8> {
    rule_for_piece(@listed, piece) is none or @piece_filter.may_have(key_of(heard(piece)))
  }

pub fn RuleBook.new() -> RuleBook {
  claim result.listed.size == 0

  RuleBook {}
}

pub fn RuleBook.add(edit self, scope: Scope, written: Name, said: [Text]) {
  spec rule = Rule { scope, written: written.spelled(), words: said.map(word => heard(word)) }
  claim @listed == old @listed + [rule]

  saying = @said.add(said)
  match scope {
    :name => @names.put(written, saying)
    :exact => @exact_pieces.put(written, saying)
    :word => @word_rules.put(written, saying)
  }

  if scope is :name {
    @name_filter.add(name_key(written))
  } else {
    @piece_filter.add(words.key(written))
  }

  @listed = proof_only(@listed + [rule])
}

// Returns what a rule says for this whole name, if one does.
pub inline fn RuleBook.for_name(self, name: Name) -> Saying? {
  claim says(@said.sound, result, rule_for(@listed, :name, name.spelled()))

  if @name_filter.may_have(name_key(name)) { @names.get(name) } else { none }
}

// Returns what a rule says for this piece, if one does. An exact rule wins over a word rule.
pub inline fn RuleBook.for_piece(self, piece: Name, key: u64) -> Saying? {
  proved require key == key_of(heard(piece.spelled()))
  claim says(@said.sound, result, rule_for_piece(@listed, piece.spelled()))

  if not @piece_filter.may_have(key) { return none }
  @exact_pieces.get(piece) else @word_rules.sayings[try @word_rules.find(piece, key)]
}

// The pieces that exact rules are for.
pub fn RuleBook.exact_spellings(self) -> read NameList {
  claim every piece: List<u8> {
    rule_for(@listed, :exact, piece) is none or result.spelled.has(piece)
  }

  @exact_pieces.written.list
}

// The pieces that word rules are for, each in just one case.
pub fn RuleBook.word_spellings(self) -> read NameList {
  claim every piece: List<u8> {
    rule_for(@listed, :word, piece) is none
      or any word in result.spelled { heard(word) == heard(piece) }
  }

  @word_rules.written
}

pub fn RuleBook.has_exact(self, piece: Name) -> Bool {
  claim result == (rule_for(@listed, :exact, piece.spelled()) is not none)

  @exact_pieces.get(piece) is not none
}

inline fn name_key(name: Name) -> u64 {
  claim result == name_key_of(name.spelled())

  name.head() +% name.part(max(name.size - 8, 0), name.size).head().rotate_left(29)
}

spec fn name_key_of(name: [u8]) -> u64 {
  head_of(name) +% head_of(name[max(name.size - 8, 0)..]).rotate_left(29)
}
