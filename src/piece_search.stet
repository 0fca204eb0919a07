// Chooses the pieces that are worth an override of their own. One for `Name` separates userName
// from user_name and fileName from file_name, where overrides for whole names would take two.
//
// Each spelling that's left sounding like another costs one more override. So a piece pays if it
// adds two or more different sounds. Finding the best set is like set cover, so the search is
// greedy.
import splitmix
import ./clashes { Clash }
import ./markers { Mark }
import ./name_list { Name, NameList }
import ./pieces
import ./rules { Rules }
import ./speech

// Marking a piece adds `amount` to the signature of a spelling that has it.
data Effect { spelling: Size, amount: u64 }

data Candidate { piece: Text, mark: Mark, effects: List<Effect> = [], is_chosen: Bool = false }

// A signature is the sum of a hash of the spelling's clash, and one for each marker and where it
// stands. So trying a piece takes a step for each use of it, and no name is spoken again. Equal
// signatures by chance could only cost an extra override, since the caller compares real sounds.
type Search { candidates: List<Candidate>, signatures: List<u64>, counts: Map<u64, Int> }

pub fn choose(names: NameList, found: [Clash], rules: Rules) -> List<Text> {
  var search = Search.new(names, found, rules)
  loop {
    before = search.override_count()
    search.add_useful()

    // A piece that's needed for just one sound gives way to an override for that one name, which
    // changes less of what the user hears. Those that aren't needed at all have to go first.
    while search.drop_costing(0) or search.drop_costing(1) {}
    if search.override_count() == before { break }
  }

  search.candidates.filter(each => each.is_chosen).map(each => each.piece)
}

fn Search.new(names: NameList, found: [Clash], rules: Rules) -> Search {
  var by_piece = Map<Text, Candidate>(), signatures = List<u64>(), counts = Map<u64, Int>()
  for index, clash in found {
    signature = splitmix.mix(~u64(index))
    counts[signature] = clash.size
    for position in clash {
      name = names.text_at(position)
      if rules.for_name(Name.of(name)) is none {
        add_effects(edit by_piece, signatures.size, name, rules)
      }

      signatures.push(signature)
    }
  }

  // Ties go to the earlier candidate, so "cap name" is preferred to "lowercase name".
  Search { candidates: by_piece.values().sorted_by(each => Int(each.mark)), signatures, counts }
}

fn add_effects(edit by_piece: Map<Text, Candidate>, spelling: Size, name: Str, rules: Rules) {
  var words_before = 0
  for piece in pieces.of(name) {
    marks = markers.marks(piece, rules)
    var amount: u64 = 0
    for mark in marks {
      amount = amount +% splitmix.mix(u64(1 + words_before * Mark.all.size + Int(mark)))
    }

    edit candidate = by_piece.get_or_insert_by(piece, () => Candidate { piece, mark: marks[0] })
    candidate.effects.push(Effect { spelling, amount })
    words_before += speech.for_piece(piece, rules).words().count()
  }
}

fn Search.override_count(self) -> Int {
  @candidates.count(each => each.is_chosen) + @signatures.size - @counts.size
}

// Takes the best candidate while any adds a sound. One that adds just one saves nothing by itself,
// but may let another add more. Gains seldom grow, so one is worked out again only when it's next.
fn Search.add_useful(edit self) {
  var queue = Heap<(Int, Size)>()
  for index in 0..@candidates.size {
    if not @candidates[index].is_chosen { queue.push((@gain(index), index), is_better) }
  }

  while queue.pop(is_better) is some((expected, index)) and expected > 0 {
    gain = @gain(index)
    if gain >= expected { @toggle(index) } else { queue.push((gain, index), is_better) }
  }
}

fn is_better(first: (Int, Size), second: (Int, Size)) -> Bool {
  (second.0, first.1) < (first.0, second.1)
}

// Drops each piece whose loss costs at most this many sounds. Returns true if it dropped any.
fn Search.drop_costing(edit self, sounds: Int) -> Bool {
  var has_dropped = false
  for index in reverse 0..@candidates.size {
    if @candidates[index].is_chosen and @gain(index) >= -sounds {
      @toggle(index)
      has_dropped = true
    }
  }

  has_dropped
}

// Returns how many more different sounds there would be if the candidate were toggled.
fn Search.gain(edit self, index: Size) -> Int {
  before = @counts.size
  @toggle(index)
  after = @counts.size
  @toggle(index)
  after - before
}

fn Search.toggle(edit self, index: Size) {
  edit candidate = @candidates[index]
  candidate.is_chosen = not candidate.is_chosen
  for effect in candidate.effects {
    edit signature = @signatures[effect.spelling]
    edit count = @counts.get(signature) else panic("every signature is counted")
    count -= 1
    if count == 0 { _ = @counts.swap_remove(signature) }
    signature = if candidate.is_chosen {
      signature +% effect.amount
    } else {
      signature -% effect.amount
    }

    @counts.increment(signature)
  }
}
