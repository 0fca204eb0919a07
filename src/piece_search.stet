// Chooses the pieces that are worth an override of their own. One for `Name` separates userName
// from user_name and fileName from file_name, where overrides for whole names would take two.
//
// Each spelling that's left sounding like another costs one more override. So a piece pays if it
// adds two or more different sounds. Finding the best set is like set cover, so the search is
// greedy.
import splitmix
import ./clashes { Clash }
import ./markers { Mark, Marks }
import ./name_list { Name, NameList }
import ./pieces
import ./rules { Rules }
import ./signatures { Effect, Signatures }
import ./speech
import ./spellings { Spellings }

// Its effects are those from `first_effect` up to `end_effect`. `gain` is as it was in the version
// of the signatures that's in `tried_in`.
data Candidate {
  piece: u32,
  mark: Mark,
  is_chosen: Bool = false,
  first_effect: Size,
  end_effect: Size,
  gain: Int = 0,
  tried_in: Size = 0,
}

// A candidate's piece is a position in `pieces`.
type Search {
  pieces: NameList,
  candidates: List<Candidate>,
  effects: List<Effect>,
  signatures: Signatures,
}

// `unsettled` has the positions of the clashes where some spellings may still sound alike.
pub data Choice { pieces: List<Text>, unsettled: List<Size> }

pub fn choose(names: NameList, found: [Clash], rules: Rules) -> Choice {
  var search = Search.new(names, found, rules)
  loop {
    before = search.override_count()
    search.add_useful()

    // A piece that's needed for just one sound gives way to an override for that one name, which
    // changes less of what the user hears. Those that aren't needed at all have to go first.
    while search.drop_costing(0) or search.drop_costing(1) {}
    if search.override_count() == before { break }
  }

  // Signatures ignore the order of the markers between two words. That can only vary if a rule
  // silences a marked piece, and then it may tell spellings apart in another piece's place.
  if search.chosen().any(piece => piece != "_" and speech.word_count(Name.of(piece), rules) == 0) {
    while search.drop_by_sound(names, found, rules) {}
  }

  Choice {
    pieces: search.chosen(),
    unsettled: List<Size>
      .filled_by(found.size, clash => clash)
      .filter(clash => not search.signatures.is_settled(clash)),
  }
}

// What's the same for every use of a piece. `next_effect` counts its uses at first, and is then
// where its next effect goes.
data Traits { marks: Marks, word_count: Size, next_effect: Size = 0 }

// In a list of the spellings' pieces, this follows each spelling's.
const end_of_spelling = u32.max_value()

simd fn Search.new(names: NameList, found: [Clash], rules: Rules) -> Search {
  var all = Spellings.new(), traits = List<Traits>(), uses = List<u32>()
  var signatures = Signatures.new()
  for index, clash in found {
    clashes.prefetch(found, index, names)
    signatures.add_clash(clash.size)
    for position in clash {
      if rules.for_name(names.at(position)) is none {
        for piece in pieces.split(names.at(position)) {
          id = all.add(piece)
          if id == traits.size { traits.push(traits_of(piece, rules)) }
          traits[id].next_effect += 1
          uses.push(u32(id))
        }
      }

      uses.push(end_of_spelling)
    }
  }

  candidates = candidates_for(edit traits)
  effects = effects_of(uses, edit traits, uses.size - signatures.spelling_count())
  Search { pieces: all.into_list(), candidates, effects, signatures }
}

fn traits_of(piece: Name, rules: Rules) -> Traits {
  Traits { marks: markers.marks(piece, rules), word_count: speech.word_count(piece, rules) }
}

// Gives each piece a range of effects, with room for its uses.
fn candidates_for(edit traits: [Traits]) -> List<Candidate> {
  var candidates = List<Candidate>(), start: Size = 0
  for piece, edit own in traits {
    end = start + replace(edit own.next_effect, start)
    candidates.push(Candidate {
      piece: u32(piece),
      mark: own.marks.first,
      first_effect: start,
      end_effect: end,
    })

    start = end
  }

  // Ties go to the earlier candidate, so "cap name" is preferred to "lowercase name".
  candidates.sort_by_int(each => Int(each.mark))
  candidates
}

fn effects_of(uses: [u32], edit traits: [Traits], count: Size) -> List<Effect> {
  var effects = List.filled(count, Effect {}), spelling: u32 = 0, words_before = 0
  for piece in uses {
    if piece == end_of_spelling {
      (spelling, words_before) = (spelling + 1, 0)
      continue
    }

    edit own = traits[piece]
    effects[own.next_effect] = Effect { spelling, amount: amount_of(own.marks, words_before) }
    own.next_effect += 1
    words_before += own.word_count
  }

  effects
}

inline fn amount_of(marks: Marks, words_before: Size) -> u64 {
  place = 1 + words_before * Mark.all.size
  splitmix.mix(u64(place + Int(marks.first)))
    +% splitmix.mix(u64(place + Int(Mark.respelled))) *% u64(marks.then_respelled)
}

fn Search.chosen(self) -> List<Text> {
  @candidates.filter(each => each.is_chosen).map(each => @pieces.text_at(each.piece))
}

fn Search.override_count(self) -> Int {
  @candidates.count(each => each.is_chosen) + @signatures.spelling_count() - @signatures.sound_count
}

// Takes the best candidate while any adds a sound. One that adds just one saves nothing by itself,
// but may let another add more. Gains seldom grow, so one is worked out again only when it's next.
fn Search.add_useful(edit self) {
  var queue = Heap<(Int, Size)>()
  for index in 0..@candidates.size {
    if @candidates[index].is_chosen { continue }
    gain = @gain(index)
    if gain > 0 { queue.push((gain, index), is_better) }
  }

  while queue.pop(is_better) is some((expected, index)) and expected > 0 {
    gain = @gain(index)
    if gain >= expected { @toggle(index) } else { queue.push((gain, index), is_better) }
  }
}

fn is_better(first: (Int, Size), second: (Int, Size)) -> Bool {
  (second.0, first.1) < (first.0, second.1)
}

// Drops each piece whose loss costs at most this many sounds. Returns true if it dropped any.
fn Search.drop_costing(edit self, sounds: Int) -> Bool {
  var has_dropped = false
  for index in reverse 0..@candidates.size {
    if @candidates[index].is_chosen and @gain(index) >= -sounds {
      @toggle(index)
      has_dropped = true
    }
  }

  has_dropped
}

// Like `drop_costing(1)`, but it counts the real sounds, which is slower.
fn Search.drop_by_sound(edit self, names: NameList, found: [Clash], rules: Rules) -> Bool {
  var marked = Set.of(@chosen())
  before = marked.size
  for index in reverse 0..@candidates.size {
    candidate = @candidates[index]
    if not candidate.is_chosen { continue }
    piece = @pieces.text_at(candidate.piece)
    var cost = 0
    for clash in @signatures.clashes_of(@effects[candidate.first_effect..candidate.end_effect]) {
      cost += sound_count(names, found[clash], rules, each => marked.has(each))
        - sound_count(names, found[clash], rules, each => marked.has(each) and each != piece)
      if cost > 1 { break }
    }

    if cost <= 1 {
      _ = marked.swap_remove(piece)
      @toggle(index)
    }
  }

  marked.size < before
}

// A clash's spellings all have the same words, so they differ just if their markers do.
fn sound_count(names: NameList, clash: Clash, rules: Rules, is_marked: fn(Str) -> Bool) -> Size {
  var sounds = Set<List<(Size, Mark)>>()
  for position in clash {
    var placed = List<(Size, Mark)>(), words_before: Size = 0
    if rules.for_name(names.at(position)) is none {
      for piece in pieces.split(names.at(position)) {
        own = traits_of(piece, rules)
        if is_marked(piece.text()) {
          placed.push((words_before, own.marks.first))
          if own.marks.then_respelled { placed.push((words_before, :respelled)) }
        }

        words_before += own.word_count
      }
    }

    sounds.add(placed)
  }

  sounds.size
}

// Returns how many more different sounds there would be if the candidate were toggled.
fn Search.gain(edit self, index: Size) -> Int {
  edit candidate = @candidates[index]
  if candidate.tried_in < @signatures.version {
    edit effects = @effects[candidate.first_effect..candidate.end_effect]
    candidate.gain = @signatures.gain(edit effects, not candidate.is_chosen, candidate.tried_in)
    candidate.tried_in = @signatures.version
  }

  candidate.gain
}

fn Search.toggle(edit self, index: Size) {
  edit candidate = @candidates[index]
  candidate.is_chosen = not candidate.is_chosen
  @signatures.apply(@effects[candidate.first_effect..candidate.end_effect], candidate.is_chosen)
}
