// Counts the different sounds in each clash, as markers are added to its spellings.
//
// A signature is the sum of a hash of the spelling's clash, and one for each marker and where it
// stands. So trying a piece takes a step for each use of it, and no name is spoken again. Equal
// signatures by chance could only cost an extra override, since the caller compares real sounds.
import splitmix

// Marking a piece adds `amount` to the signature of a spelling that has it. Spellings are numbered
// from 0, clash by clash. `gain` is what it added to its piece's gain when that was last tried.
pub data Effect { amount: u64 = 0, spelling: u32 = 0, gain: i8 = 0 }

// Nearly every clash has only a few spellings, which are quickest to compare with each other.
const few = 16

// `counts` has how many spellings have each signature, in the clashes that have more than a few.
// `version` counts the changes from 1, and `changed_in` has each clash's latest.
pub type Signatures {
  pub readonly sound_count: Size = 0,
  pub readonly version: Size = 1,
  changed_in: List<Size> = [],
  values: List<u64> = [],
  clash_of: List<u32> = [],
  bounds: List<Size> = [0],
  counts: Map<u64, Int> = Map(),
}

pub fn Signatures.new() -> Signatures { Signatures {} }

pub fn Signatures.spelling_count(self) -> Size { @values.size }

pub fn Signatures.add_clash(edit self, size: Size) {
  signature = splitmix.mix(~u64(@sound_count))
  if size > few { @counts[signature] = size }
  @values.grow_by(size, signature)
  @clash_of.grow_by(size, u32(@changed_in.size))
  @bounds.push(@values.size)
  @changed_in.push(@version)
  @sound_count += 1
}

// Adds the effects, or takes them away.
pub simd fn Signatures.apply(edit self, effects: [Effect], is_adding: Bool) {
  @version += 1
  for effect in effects {
    @sound_count += @shift(effect, is_adding)
    @changed_in[@clash_of[effect.spelling]] = @version
  }
}

// Returns how many more different sounds `apply` would leave. `tried_in` is the version in which
// these effects were last tried, or 0. Only the clashes that have changed since are counted again.
pub simd fn Signatures.gain(
  edit self,
  edit effects: [Effect],
  is_adding: Bool,
  tried_in: Size,
) -> Int {
  var gain = 0
  for edit effect in effects {
    if @changed_in[@clash_of[effect.spelling]] > tried_in {
      effect.gain = i8(@shift(effect, is_adding))
    }

    gain += effect.gain
  }

  for effect in effects {
    if @changed_in[@clash_of[effect.spelling]] <= tried_in { continue }
    if @counts.is_empty() or @size_of(@clash_of[effect.spelling]) <= few {
      @values[effect.spelling] = shifted(@values[effect.spelling], effect, not is_adding)
    } else {
      _ = @shift(effect, not is_adding)
    }
  }

  gain
}

// Returns the clashes that these effects, which are in the order of their spellings, are in.
pub fn Signatures.clashes_of(self, effects: [Effect]) -> List<u32> {
  var clashes = effects.map(effect => @clash_of[effect.spelling])
  clashes.dedup()
  clashes
}

// Returns true if all of the clash's spellings sound different.
pub fn Signatures.is_settled(self, clash: Size) -> Bool {
  own = @values[@bounds[clash]..@bounds[clash + 1]]
  own.all(value => if own.size > few {
    @counts.get(value) == 1
  } else {
    own.count(each => each == value) == 1
  })
}

inline fn Signatures.size_of(self, clash: Size) -> Int { @bounds[clash + 1] - @bounds[clash] }

inline fn shifted(signature: u64, effect: Effect, is_adding: Bool) -> u64 {
  if is_adding { signature +% effect.amount } else { signature -% effect.amount }
}

inline fn Signatures.shift(edit self, effect: Effect, is_adding: Bool) -> Int {
  before = @values[effect.spelling]
  after = shifted(before, effect, is_adding)
  @values[effect.spelling] = after
  clash = @clash_of[effect.spelling]
  if @size_of(clash) > few { return @recount(before, after) }

  var like_before = 0, like_after = 0
  for value in @values[@bounds[clash]..@bounds[clash + 1]] {
    like_before += Int(value == before)
    like_after += Int(value == after)
  }

  Int(like_after == 1) - Int(like_before == 0)
}

fn Signatures.recount(edit self, before: u64, after: u64) -> Int {
  size = @counts.size
  edit count = @counts.get(before) else panic("every signature is counted")
  count -= 1
  if count == 0 { _ = @counts.swap_remove(before) }
  @counts.increment(after)
  @counts.size - size
}
