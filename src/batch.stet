// Scans a run of files on one core. Files that lie together share most of their names, so each name
// is spoken and passed on once for the whole batch, and the tables stay in the core's cache.
import ./name_list { Name }
import ./name_map { NameMap, most_in_stretch, stretch_blocks }
import ./rules { Rules }
import ./sounds { Sounds }
import ./speech
import ./spellings { Spellings }
import ./syntax { Language }

// Where a spelling first comes in a folder. A later file of that folder is never nearer to another.
pub data Sighting { spelling: u32, line: Size }

// A file's sightings come after the previous file's, and stop at `end`.
pub data FileEnd { file: Size, end: Size }

// Two spellings of one sound in one file. The first is on `line`, and the second `gap` lines later.
pub data Pair { first: u32, second: u32, file: Size, line: Size, gap: Size }

// Spellings are positions in `names`. `pairs` has the nearest for each sound that has any.
pub data Batch {
  names: Spellings,
  sightings: List<Sighting> = [],
  files: List<FileEnd> = [],
  pairs: List<Pair> = [],
}

// A sound's latest mention. `at` counts bytes from the start of the batch. The tag has the spelling
// in its low half, and in its high half the number of the visit to a folder, which counts from 1.
data Mention { tag: u64 = 0, at: Size = 0 }

// The name at `index` in a stretch differs in spelling or visit from the mention before it.
data Change { index: Size = 0, before: Mention = Mention {} }

// `visit` is the latest in which the spelling was sighted. `pair` is for a representative, and is
// one more than the position of its sound's pair, or 0.
data Memo { visit: u32 = 0, pair: u32 = 0 }

// A sound is known by the position of its representative.
pub type Scanner {
  batch: Batch,
  sounds: Sounds,
  sound_of: List<u32> = [],
  latest: List<Mention> = [],
  memos: List<Memo> = [],
  folder: Size? = none,
  visit: u32 = 0,
  // Where the file that's being scanned starts. Nothing is mentioned before 1.
  file_start: Size = 1,
  map: NameMap = NameMap.new(),
  // These are for the names in one stretch of a file.
  starts: List<Size> = List.filled(most_in_stretch, 0),
  spellings: List<u32> = List.filled(most_in_stretch, 0),
  changes: List<Change> = List.filled(most_in_stretch, Change {}),
}

// `room` is the number of different names to expect.
pub fn Scanner.new(room: Size) -> Scanner {
  Scanner { batch: Batch { names: Spellings.new(room) }, sounds: Sounds.new(room) }
}

pub fn Scanner.finish(take self) -> Batch { take @batch }

pub fn Scanner.scan(
  edit self,
  file: Size,
  folder: Size,
  text: Str,
  language: Language,
  rules: Rules,
) {
  if @folder != folder { (@folder, @visit) = (folder, @visit + 1) }
  @map.draw(text, language)
  for block in 0..@map.block_count() by stretch_blocks {
    count = @map.list_starts(block, edit @starts)
    look_up(text, @map, @starts[..count], edit @batch.names, edit @spellings[..count])
    @speak_new_names(rules)
    change_count = follow(
      @spellings[..count],
      @starts[..count],
      Mention { tag: u64(@visit) << 32, at: @file_start },
      @sound_of,
      edit @latest,
      edit @changes[..count],
    )

    @note_changes(file, change_count)
  }

  @batch.files.push(FileEnd { file, end: @batch.sightings.size })
  @file_start += text.size
}

simd fn look_up(
  text: [u8],
  map: NameMap,
  starts: [Size],
  edit names: Spellings,
  edit spellings: [u32],
) {
  require spellings.size == starts.size

  for index, start in starts {
    spellings[index] = u32(names.add(Name { run_on: text[start..], size: map.name_size(start) }))
  }
}

simd fn Scanner.speak_new_names(edit self, rules: Rules) {
  names = @batch.names.list
  for position in @sound_of.size..names.count() {
    name = names.at(position)
    hash = u32.wrap(speech.hash(name, rules))
    @sound_of.push(
      u32(@sounds.add(hash, first => speech.sound_alike(names.at(first), name, rules)))
    )
  }

  @latest.grow_to(names.count(), Mention {})
  @memos.grow_to(names.count(), Memo {})
}

// Makes each name its sound's latest mention, and returns the number of changes. Most names just
// repeat that mention, but no branch could predict which. `origin` is added to each mention.
fn follow(
  spellings: [u32],
  starts: [Size],
  origin: Mention,
  sound_of: [u32],
  edit latest: [Mention],
  edit changes: [Change],
) -> Size {
  require starts.size == spellings.size, changes.size == spellings.size

  var count = 0
  for index, spelling in spellings {
    here = Mention { tag: origin.tag | u64(spelling), at: origin.at + starts[index] }
    before = replace(edit latest[sound_of[spelling]], here)
    changes[count] = Change { index, before }
    count += Int(before.tag != here.tag)
  }

  count
}

// The nearest pair has no other mention of its sound in between, so it's one of the changes.
simd fn Scanner.note_changes(edit self, file: Size, count: Size) {
  for change in @changes[..count] {
    spelling = @spellings[change.index]
    line = @map.line_at(@starts[change.index])
    if replace(edit @memos[spelling].visit, @visit) != @visit {
      @batch.sightings.push(Sighting { spelling, line })
    }

    if change.before.at < @file_start { continue }
    earlier = @map.line_at(change.before.at - @file_start)
    first = u32.wrap(change.before.tag)
    pair = Pair { first, second: spelling, file, line: earlier, gap: line - earlier }
    edit kept = @memos[@sound_of[spelling]].pair
    if kept == 0 {
      @batch.pairs.push(pair)
      kept = u32(@batch.pairs.size)
    } else if pair.gap < @batch.pairs[kept - 1].gap {
      @batch.pairs[kept - 1] = pair
    }
  }
}
