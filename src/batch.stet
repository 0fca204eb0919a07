// Scans a run of files on one core. Files that lie together share most of their names, so each name
// is spoken and passed on once for the whole batch, and the tables stay in the core's cache.
import ./name_list { NameList }
import ./name_map { NameMap, Offset, Stretch, most_in_stretch, stretch_size }
import ./packed { Packed }
import ./pairs { Content, Pair, PairFinder, are_pairs }
import ./recent { Recent }
import ./rules { Rules }
import ./sounds { Sounds, are_hashes, first_like }
import ./speech
import ./spellings { Spellings, are_different }
import ./spoken { Sound }
import ./syntax { Language }

// A sighting is where a spelling first comes in a folder. A later file of that folder is never
// nearer to another. `lines` has the lines since the last sighting in the same file.
pub data Sightings { spellings: List<u32> = [], lines: Packed = Packed.new() }

// A file's sightings come after the previous file's, and stop at `end`.
pub data FileEnd { file: Size, end: Size }

// Spellings are positions in `names`, and `hashes` has each one's `speech.hash`. `pairs` has the
// nearest for each sound that has any. For claims, `forms` has each name's spoken form.
pub type Batch {
  pub readonly names: NameList,
  pub readonly hashes: List<u32>,
  pub readonly sightings: Sightings,
  pub readonly files: List<FileEnd>,
  pub readonly pairs: List<Pair>,
  pub readonly forms: ProofOnly<List<Sound>>,
  pub readonly contents: ProofOnly<List<Content>>,
}
  claim are_different(@names.spelled) and @forms.size == @names.spelled.size
  claim are_hashes(@hashes, @forms)
  claim are_pairs(@pairs, @contents, @forms)

pub type Scanner {
  names: Spellings,
  sightings: Sightings = Sightings {},
  sighted_line: Size = 0,
  files: List<FileEnd> = [],
  sounds: Sounds,
  pairs: PairFinder = PairFinder.new(),
  // Visits to folders count up from 1. This has the latest in which each spelling was sighted.
  sighted_in: List<u32> = [],
  visit: u32 = 0,
  folder: Size? = none,
  recent: Recent = Recent.new(),
  map: NameMap = NameMap.new(),
  // These are for the names in one stretch of a file.
  starts: List<Offset> = List.filled(most_in_stretch, 0),
  spellings: List<u32> = List.filled(most_in_stretch, 0),
}
  claim @pairs.forms == @sounds.forms and @sounds.grouped == @sounds.forms.size

// Whether every name so far has been spoken by these rules.
pub spec fn Scanner.has_spoken(self, rules: Rules) -> Bool {
  @sounds.forms == speech.forms(@names.list, rules)
}

// `room` is the number of different names to expect.
pub fn Scanner.new(room: Size) -> Scanner {
  claim every rules: Rules { result.has_spoken(rules) }

  Scanner { names: Spellings.new(room), sounds: Sounds.new(room) }
}

pub fn Scanner.finish(take self) -> Batch {
  proved require @sounds.forms.size == @names.list.spelled.size
  claim every rules: Rules {
    if @has_spoken(rules) { result.forms == speech.forms(result.names, rules) }
  }

  claim result.contents == @pairs.contents()

  Batch {
    forms: proof_only(@sounds.forms),
    contents: proof_only(@pairs.contents()),
    names: (take @names).into_list(),
    hashes: (take @sounds).into_hashes(),
    sightings: take @sightings,
    files: take @files,
    pairs: (take @pairs).into_pairs(),
  }
}

pub fn Scanner.scan(
  edit self,
  file: Size,
  folder: Size,
  text: Str,
  language: Language,
  rules: Rules,
) {
  proved require @has_spoken(rules)
  claim @has_spoken(rules)
  claim @pairs.is_in_file_after(file, (old @pairs).contents())

  if @folder != folder { (@folder, @visit) = (folder, @visit + 1) }
  @map.draw(text, language)
  @sighted_line = 0
  @pairs.start_file(file)
  for first in 0..text.size by stretch_size {
    // Each stretch's new names are spoken before its names are followed.
    invariant @has_spoken(rules)

    count = @map.stretch(text.bytes, first).list_starts(edit @starts)
    @look_up(text, first, count)
    @speak_new_names(rules)
    @pairs.follow(@spellings[..count], @starts[..count], first, @map)
  }

  @files.push(FileEnd { file, end: @sightings.spellings.size })
}

// Finds the spellings of the stretch's names. One that's recalled has been sighted in this visit.
simd fn Scanner.look_up(edit self, text: [u8], first: Size, count: Size) {
  claim (old @names.list.spelled).is_prefix_of(@names.list.spelled)

  stretch = @map.stretch(text, first)
  var missed = [u8(0); recent.most_at_once], found = [u32(0); recent.most_at_once]
  for group in 0..count by recent.most_at_once {
    starts = @starts[group..min(group + recent.most_at_once, count)]
    edit spellings = @spellings[group..group + starts.size]
    missed_count = @recent.recall(stretch, starts, @visit, edit spellings, edit missed)
    @names.add_each(k => stretch.name(starts[missed[k]]), edit found[..missed_count])
    for k, spelling in found[..missed_count] {
      start = starts[missed[k]]
      spellings[missed[k]] = spelling
      @recent.remember(stretch, start, @visit, spelling)
      if spelling == @sighted_in.size { @sighted_in.push(0) }
      if replace(edit @sighted_in[spelling], @visit) != @visit {
        line = @map.line_at(first + start)
        @sightings.spellings.push(spelling)
        @sightings.lines.push(line - replace(edit @sighted_line, line))
      }
    }
  }
}

simd fn Scanner.speak_new_names(edit self, rules: Rules) {
  spec forms = speech.forms(old @names.list, rules)
  proved require @sounds.forms.is_prefix_of(forms)
  claim @has_spoken(rules) and @pairs.contents() == (old @pairs).contents()

  (names, known) = (@names.list, @pairs.spelling_count())
  for position in known..names.count() {
    @sounds.add(speech.hash(names.at(position), rules), proof_only(forms[position]))
  }

  for position in known..names.count() {
    invariant @sounds.forms == forms and @sounds.grouped == position
    invariant @pairs.forms == forms[..position] and @pairs.contents() == (old @pairs).contents()

    sound = @sounds.group(
      position,
      first => speech.sound_alike(names.at(first), names.at(position), rules),
    )

    @pairs.add_spelling(sound, proof_only(forms[position]))
  }
}
