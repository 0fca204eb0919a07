// Finds the overrides that would make names sound alike. Unlike the check in adoption.stet, this
// works when names are spoken with the markers, as they may be with the user's own words.
//
// An override for a piece only puts markers before it. So two names can only come to sound alike if
// they do with the markers left out, and just those pairs are compared.
import parallel
import ./clashes
import ./name_list { Name, NameList }
import ./pieces
import ./rules { Rules, Written }
import ./speech
import ./spoken { Sound }
import ./templates { Slot, Template, overrides_to_match, unmarked }

// The positions of some overrides that make two names sound alike, if they're all adopted.
pub type Mixup = List<Size>

// The maps have the overrides' positions. `markers` has the words that those for pieces add.
type Proposal {
  slots: List<Slot> = [],
  by_piece: Map<List<u8>, Size> = Map(),
  by_name: Map<List<u8>, Size> = Map(),
  markers: Sound = [],
}

// A name as it's spoken by its own override, or else without one.
data Reading { position: Size, override: Size? }

// Returns a mixup for each pair of names that some choice of the overrides would bring to clash.
pub fn created(overrides: [Written], names: NameList, rules: Rules, budget: Int) -> List<Mixup> {
  proposal = Proposal.of(overrides, rules)
  readings = proposal.readings(names)
  hashed = parallel.map(readings, reading => {
    template = proposal.template(reading, names, rules)
    (templates.unmarked_hash(template, proposal.slots, proposal.markers), reading)
  })

  var found = List<Mixup>()
  for _, group in hashed.group_by(each => each.0) {
    found.append(proposal.created_among(group.map(each => each.1), names, rules, budget))
  }

  found
}

// Returns mixups for the clashes that would be left with all the overrides adopted.
pub fn left(overrides: [Written], names: NameList, rules: Rules, budget: Int) -> List<Mixup> {
  proposal = Proposal.of(overrides, rules)
  slots = proposal.slots.map(slot => Slot { ..slot, otherwise: none })
  var found = List<Mixup>()
  for clash in clashes.find(names, rules.followed_by(overrides)) {
    alike = clash.map(position => {
      override = copy proposal.by_name.get(names.at(position).bytes())
      proposal.template(Reading { position, override }, names, rules)
    })

    for at in 1..alike.size {
      var unspent = budget
      mixup = overrides_to_match(alike[at - 1], alike[at], slots, edit unspent)
      found.push(mixup else panic("the templates of a clash match"))
    }
  }

  found
}

fn Proposal.of(overrides: [Written], rules: Rules) -> Proposal {
  var proposal = Proposal {}
  for index, override in overrides {
    adopted = override.words.map(word => codes_of(word))
    match override.scope {
      :name => {
        proposal.by_name[override.spelling.bytes] = index
        proposal.slots.push(Slot { adopted, otherwise: none })
      }
      :exact => {
        otherwise = sound_of(speech.piece_words(Name.of(override.spelling), rules))
        for word in adopted[..adopted.size - otherwise.size] { proposal.markers.push_unique(word) }
        proposal.by_piece[override.spelling.bytes] = index
        proposal.slots.push(Slot { adopted, otherwise })
      }
      :word => panic("no override is a word rule")
    }
  }

  proposal
}

fn sound_of(said: [Name]) -> Sound { said.map(word => codes_of(word.text())) }

fn codes_of(word: Str) -> List<u32> {
  var codes = List<u32>()
  for char in word.chars { codes.push(u32(Int(pieces.fold(char)))) }
  codes
}

fn Proposal.readings(self, names: NameList) -> List<Reading> {
  var all = List<Reading>()
  for position in 0..names.count() {
    all.push(Reading { position, override: none })
    if @by_name.get(names.at(position).bytes()) is some(override) {
      all.push(Reading { position, override })
    }
  }

  all
}

fn Proposal.template(self, reading: Reading, names: NameList, rules: Rules) -> Template {
  if reading.override is some(index) { return [:slot(index)] }
  name = names.at(reading.position)
  if rules.for_name(name) is not none {
    return templates.of_words(sound_of(speech.name_words(name, rules)))
  }

  var parts = Template()
  for piece in pieces.split(name) { parts.append(@piece_template(piece, rules)) }
  parts
}

fn Proposal.piece_template(self, piece: Name, rules: Rules) -> Template {
  if @by_piece.get(piece.bytes()) is some(index) { return [:slot(index)] }
  templates.of_words(sound_of(speech.piece_words(piece, rules)))
}

// A clash can have very many spellings, so this sets them aside together, without pairing them.
fn Proposal.created_among(
  self,
  group: [Reading],
  names: NameList,
  rules: Rules,
  budget: Int,
) -> List<Mixup> {
  var found = List<Mixup>(), rest = copy group, unspent = budget
  while rest.size > 1 {
    leader = names.at(rest[0].position)
    alike = rest.filter(each => speech.sound_alike(names.at(each.position), leader, rules))
    rest.retain(each => not speech.sound_alike(names.at(each.position), leader, rules))
    for other in rest {
      second = @template(other, names, rules)
      for one in alike {
        first = @template(one, names, rules)
        if overrides_to_match(first, second, @slots, edit unspent) is some(mixup) {
          found.push(mixup)
        }
      }
    }
  }

  found
}
