// Scans a run of files on one core. Files that lie together share most of their names, so each name
// is spoken and passed on once for the whole batch, and the tables stay in the core's cache.
import ./name_list { NameList }
import ./name_map { NameMap, Offset, Stretch, most_in_stretch, stretch_size }
import ./packed { Packed }
import ./recent { Recent }
import ./rules { Rules }
import ./sounds { Sounds }
import ./speech
import ./spellings { Spellings }
import ./syntax { Language }

// A sighting is where a spelling first comes in a folder. A later file of that folder is never
// nearer to another. `lines` has the lines since the last sighting in the same file.
pub data Sightings { spellings: List<u32> = [], lines: Packed = Packed.new() }

// A file's sightings come after the previous file's, and stop at `end`.
pub data FileEnd { file: Size, end: Size }

// Two spellings of one sound in one file. The first is on `line`, and the second `gap` lines later.
pub data Pair { first: u32, second: u32, file: Size, line: Size, gap: Size }

// Spellings are positions in `names`, and `hashes` has each one's `speech.hash`. `pairs` has the
// nearest for each sound that has any.
pub data Batch {
  names: NameList,
  hashes: List<u32>,
  sightings: Sightings,
  files: List<FileEnd>,
  pairs: List<Pair>,
}

// A sound's latest mention. `at` counts bytes from the start of the batch. `pair` is one more than
// the position of the sound's pair, or 0.
data Track { at: Size = 0, spelling: u32, pair: u32 = 0 }

// A sound is known by the position of its representative.
pub type Scanner {
  names: Spellings,
  sightings: Sightings = Sightings {},
  sighted_line: Size = 0,
  files: List<FileEnd> = [],
  pairs: List<Pair> = [],
  sounds: Sounds,
  sound_of: List<u32> = [],
  tracks: List<Track> = [],
  // Visits to folders count up from 1. This has the latest in which each spelling was sighted.
  sighted_in: List<u32> = [],
  visit: u32 = 0,
  folder: Size? = none,
  recent: Recent = Recent.new(),
  map: NameMap = NameMap.new(),
  // Where the file that's being scanned starts in the batch. Nothing is mentioned before 1.
  file_start: Size = 1,
  // These are for the names in one stretch of a file.
  starts: List<Offset> = List.filled(most_in_stretch, 0),
  spellings: List<u32> = List.filled(most_in_stretch, 0),
}

// `room` is the number of different names to expect.
pub fn Scanner.new(room: Size) -> Scanner {
  Scanner { names: Spellings.new(room), sounds: Sounds.new(room) }
}

pub fn Scanner.finish(take self) -> Batch {
  Batch {
    names: (take @names).into_list(),
    hashes: (take @sounds).into_hashes(),
    sightings: take @sightings,
    files: take @files,
    pairs: take @pairs,
  }
}

pub fn Scanner.scan(
  edit self,
  file: Size,
  folder: Size,
  text: Str,
  language: Language,
  rules: Rules,
) {
  if @folder != folder { (@folder, @visit) = (folder, @visit + 1) }
  @map.draw(text, language)
  @sighted_line = 0
  for first in 0..text.size by stretch_size {
    count = @map.stretch(text.bytes, first).list_starts(edit @starts)
    @look_up(text, first, count)
    @speak_new_names(rules)
    @follow(file, first, count)
  }

  @files.push(FileEnd { file, end: @sightings.spellings.size })
  @file_start += text.size
}

// Finds the spellings of the stretch's names. One that's recalled has been sighted in this visit.
simd fn Scanner.look_up(edit self, text: [u8], first: Size, count: Size) {
  stretch = @map.stretch(text, first)
  var missed = [u8(0); recent.most_at_once], found = [u32(0); recent.most_at_once]
  for group in 0..count by recent.most_at_once {
    starts = @starts[group..min(group + recent.most_at_once, count)]
    edit spellings = @spellings[group..group + starts.size]
    missed_count = @recent.recall(stretch, starts, @visit, edit spellings, edit missed)
    @names.add_each(k => stretch.name(starts[missed[k]]), edit found[..missed_count])
    for k, spelling in found[..missed_count] {
      start = starts[missed[k]]
      spellings[missed[k]] = spelling
      @recent.remember(stretch, start, @visit, spelling)
      if spelling == @sighted_in.size { @sighted_in.push(0) }
      if replace(edit @sighted_in[spelling], @visit) != @visit {
        line = @map.line_at(first + start)
        @sightings.spellings.push(spelling)
        @sightings.lines.push(line - replace(edit @sighted_line, line))
      }
    }
  }
}

simd fn Scanner.speak_new_names(edit self, rules: Rules) {
  names = @names.list
  for position in @sound_of.size..names.count() {
    @sounds.add(
      speech.hash(names.at(position), rules),
      proof_only(speech.forms(names, rules)[position]),
    )
  }

  for position in @sound_of.size..names.count() {
    sound = @sounds.group(
      position,
      first => speech.sound_alike(names.at(first), names.at(position), rules),
    )
    @sound_of.push(u32(sound))
    @tracks.push(Track { spelling: u32(position) })
  }
}

// The nearest pair has no other mention of its sound in between, so only the latest one is kept.
simd fn Scanner.follow(edit self, file: Size, first: Size, count: Size) {
  (starts, sound_of) = (@starts[..count], @sound_of[..])
  edit tracks = @tracks[..]
  origin = @file_start + first
  for index, spelling in @spellings[..count] {
    edit track = tracks[sound_of[spelling]]
    if track.spelling != spelling {
      if track.at >= @file_start {
        line = @map.line_at(track.at - @file_start)
        gap = @map.line_at(first + starts[index]) - line
        keep_if_nearer(edit @pairs, edit track.pair, Pair {
          first: track.spelling,
          second: spelling,
          file,
          line,
          gap,
        })
      }

      track.spelling = spelling
    }

    track.at = origin + starts[index]
  }
}

inline fn keep_if_nearer(edit pairs: List<Pair>, edit kept: u32, pair: Pair) {
  if kept == 0 {
    pairs.push(pair)
    kept = u32(pairs.size)
  } else if pair.gap < pairs[kept - 1].gap {
    pairs[kept - 1] = pair
  }
}
