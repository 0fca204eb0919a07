// Finds each sound's nearest two spellings within one file, as the names go by.
import ./name_map { NameMap, Offset, stretch_size }
import ./sounds { first_like }
import ./spoken { Sound }

// Two spellings of one sound in one file. The first is on `line`, and the second `gap` lines later.
pub data Pair { first: u32, second: u32, file: Size, line: Size, gap: Size }

// For claims: the spelling of each name that the scan met in a file.
pub spec data Content { file: Int, spellings: List<u32> }

pub spec fn are_together(contents: [Content], file: Int, first: Int, second: Int) -> Bool {
  any content in contents {
    content.file == file and content.has(first) and content.has(second)
  }
}

pub spec fn Content.has(self, spelling: Int) -> Bool {
  any own in @spellings { own == spelling }
}

// Whether these are different spellings with one spoken form.
pub spec fn are_alike(forms: [Sound], first: Int, second: Int) -> Bool {
  first != second
    and 0 <= first < forms.size
    and 0 <= second < forms.size
    and forms[first] == forms[second]
}

pub spec fn Pair.is_true(self, contents: [Content], forms: [Sound]) -> Bool {
  are_alike(forms, @first, @second) and are_together(contents, @file, @first, @second)
}

// Each pair is really in its file, and each sound that has two spellings in a file has a pair.
pub spec fn are_pairs(pairs: [Pair], contents: [Content], forms: [Sound]) -> Bool {
  (every pair in pairs { pair.is_true(contents, forms) }) and every content in contents {
    every first in content.spellings {
      first < forms.size and every second in content.spellings {
        if are_alike(forms, first, second) {
          any pair in pairs { forms[pair.first] == forms[first] }
        }
      }
    }
  }
}

// A sound's latest mention. `at` counts bytes through all the files. `pair` is one more than the
// position of the sound's pair, or 0.
data Track { at: Size = 0, spelling: u32, pair: u32 = 0 }

// A sound is known by the position of its representative. Nothing is mentioned after `reached`.
// For claims, `current` is the file that's being scanned, and `earlier` has those before it.
pub type PairFinder {
  sound_of: List<u32> = [],
  tracks: List<Track> = [],
  pairs: List<Pair> = [],
  file: Size = 0,
  file_start: Size = 1,
  reached: Size = 0,
  pub readonly forms: ProofOnly<List<Sound>> = proof_only([]),
  earlier: ProofOnly<List<Content>> = proof_only([]),
  current: ProofOnly<List<u32>> = proof_only([]),
}
  claim @sound_of.size == @forms.size and @file_start > 0
  claim every spelling, sound in @sound_of { sound == first_like(@forms, spelling) }
  claim are_tracks(@tracks, @pairs, @sound_of)
  claim every track in @tracks { track.at <= @reached }
  claim are_current(@tracks, @sound_of, @current, @file_start)
  claim every content in @earlier { is_paired(@tracks, @sound_of, content.spellings) }
  claim every pair in @pairs {
    are_alike(@forms, pair.first, pair.second) and is_met(pair, @earlier, @file, @current)
  }

// Each sound's track has one of its own spellings, and its own pair.
spec fn are_tracks(tracks: [Track], pairs: [Pair], sound_of: [u32]) -> Bool {
  tracks.size == sound_of.size and every sound, track in tracks {
    sound_of.get(track.spelling) == sound_of[sound]
      and (track.pair == 0
        or pairs.get(track.pair - 1) is some(pair) and sound_of.get(pair.first) == sound)
  }
}

// Each sound in the current file has been tracked there, and no other has.
spec fn are_current(tracks: [Track], sound_of: [u32], current: [u32], file_start: Int) -> Bool {
  (every track in tracks { track.at < file_start or current.has(track.spelling) })
    and every spelling in current {
      sound_of.get(spelling) is some(sound)
        and tracks.get(sound) is some(track)
        and track.at >= file_start
        and (track.spelling == spelling or track.pair != 0)
    }
}

spec fn is_paired(tracks: [Track], sound_of: [u32], spellings: [u32]) -> Bool {
  every first in spellings {
    sound_of.get(first) is some(sound)
      and tracks.get(sound) is some(track)
      and every second in spellings {
        first == second or sound_of.get(second) != sound or track.pair != 0
      }
  }
}

spec fn is_met(pair: Pair, earlier: [Content], file: Int, current: [u32]) -> Bool {
  are_together(earlier, pair.file, pair.first, pair.second)
    or (pair.file == file and current.has(pair.first) and current.has(pair.second))
}

// What has been followed so far, file by file. The first is empty, since no file had started.
pub spec fn PairFinder.contents(self) -> [Content] {
  @earlier + [Content { file: @file, spellings: @current }]
}

// Whether this file has been kept apart from those before it.
pub spec fn PairFinder.is_in_file_after(self, file: Int, before: [Content]) -> Bool {
  @contents().size == before.size + 1
    and before.is_prefix_of(@contents())
    and @contents()[before.size].file == file
}

pub fn PairFinder.new() -> PairFinder {
  claim result.forms.size == 0
  claim every content in result.contents() { content.spellings.size == 0 }

  PairFinder {}
}

pub inline fn PairFinder.spelling_count(self) -> Size {
  claim result == @forms.size

  @sound_of.size
}

pub inline fn PairFinder.add_spelling(edit self, sound: Size, form: ProofOnly<Sound>) {
  proved require sound == first_like(@forms + [form], @forms.size)
  claim @forms == old @forms + [form] and @contents() == (old self).contents()

  @tracks.push(Track { spelling: u32(@sound_of.size) })
  @sound_of.push(u32(sound))
  @forms = proof_only(@forms + [form])
}

pub fn PairFinder.start_file(edit self, file: Size) {
  claim @forms == old @forms
  claim @contents() == (old self).contents() + [Content { file, spellings: [] }]

  @earlier = proof_only(@contents())
  @current = proof_only([])
  (@file, @file_start) = (file, @reached + 1)
}

// Follows the names in the stretch of the file that starts at `first`. The nearest pair has no
// other mention of its sound in between, so only the latest one is kept.
pub simd fn PairFinder.follow(
  edit self,
  spellings: [u32],
  starts: [Offset],
  first: Size,
  map: NameMap,
) {
  require starts.size == spellings.size
  claim @forms == old @forms and @earlier == old @earlier and @file == old @file
  claim @current == old @current + spellings

  (sound_of, origin) = (@sound_of[..], @file_start + first)
  @reached = max(@reached, origin + stretch_size)
  edit tracks = @tracks[..]
  for index, spelling in spellings {
    invariant are_tracks(tracks, @pairs, sound_of)
    invariant every each in tracks { each.at <= @reached }
    invariant are_current(tracks, sound_of, @current, @file_start)
    invariant every content in @earlier { is_paired(tracks, sound_of, content.spellings) }
    invariant every pair in @pairs {
      are_alike(@forms, pair.first, pair.second) and is_met(pair, @earlier, @file, @current)
    }

    @current = proof_only(@current + [spelling])
    edit track = tracks[sound_of[spelling]]
    if track.spelling != spelling {
      if track.at >= @file_start {
        line = map.line_at(track.at - @file_start)
        gap = map.line_at(first + starts[index]) - line
        keep_if_nearer(edit @pairs, edit track.pair, Pair {
          first: track.spelling,
          second: spelling,
          file: @file,
          line,
          gap,
        })
      }

      track.spelling = spelling
    }

    track.at = origin + starts[index]
  }
}

inline fn keep_if_nearer(edit pairs: List<Pair>, edit kept: u32, pair: Pair) {
  if kept == 0 {
    pairs.push(pair)
    kept = u32(pairs.size)
  } else if pair.gap < pairs[kept - 1].gap {
    pairs[kept - 1] = pair
  }
}

pub fn PairFinder.into_pairs(take self) -> List<Pair> {
  claim are_pairs(result, @contents(), @forms)

  take @pairs
}
