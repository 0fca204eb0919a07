// Finds where each clash's spellings come closest to each other, and ranks the clashes by that.
import ./clashes { Clash }
import ./name_list { Name, NameList }
import ./name_map
import ./spellings { Spellings }
import ./syntax { Language }

// `file` is a position in the list of files.
pub data Place { file: Size, line: Size }

// Across files, it counts the steps up and down from one file's folder to the other's.
pub type Distance = lines(Size) | folders(Size)

pub data Mention { name: Text, place: Place }

// There's a mention for each spelling. The first two are the nearest pair, which are `distance`
// apart, and the others are where they first appear.
pub data Located { distance: Distance, mentions: List<Mention> }

// The clashing spellings, which are the only ones whose places are worth keeping.
pub type Watchlist { names: Spellings, clash_of: List<Size>, clash_count: Size }

pub fn Watchlist.new(all: NameList, clashes: [Clash]) -> Watchlist {
  var names = Spellings.new(), clash_of = List<Size>()
  for index, clash in clashes {
    for position in clash {
      _ = names.add(all.at(position))
      clash_of.push(index)
    }
  }

  Watchlist { names, clash_of, clash_count: clashes.size }
}

// `spelling` is a position in the watchlist.
data Sighting { spelling: Size, place: Place }

data Pair { gap: Size, first: Sighting, second: Sighting }

// Of two pairs that are equally near, the earlier one is kept.
fn keep_nearer(edit nearest: Pair?, pair: Pair) {
  if nearest is some(kept) and kept.gap <= pair.gap { return }
  nearest = pair
}

// What one file has of one clash.
data Track { latest: Sighting, nearest: Pair? = none }

// The keys are spellings and clashes.
pub type FileSurvey { firsts: Map<Size, Place>, tracks: Map<Size, Track> }

// The nearest pair has no other mention of its clash in between, so only the latest one is kept.
pub fn Watchlist.survey(self, file: Size, source: Str, language: Language) -> FileSurvey {
  var firsts = Map<Size, Place>(), tracks = Map<Size, Track>(), line = 1, counted = 0
  name_map.each_name(source, language, (name, at) => {
    spelling = @names.find(Name.of(name)) else return
    line += source.bytes[counted..at].count(byte => byte == '\n')
    counted = at
    here = Sighting { spelling, place: Place { file, line } }
    _ = firsts.get_or_insert(spelling, here.place)
    edit track = tracks.get_or_insert(@clash_of[spelling], Track { latest: here })
    if track.latest.spelling != spelling {
      gap = line - track.latest.place.line
      keep_nearer(edit track.nearest, Pair { gap, first: track.latest, second: here })
    }

    track.latest = here
  })

  FileSurvey { firsts, tracks }
}

// `scattered` has a sighting for each file, until some file turns out to have a pair of its own.
data Evidence { in_one_file: Pair? = none, scattered: List<Sighting> = [] }

pub type Survey { firsts: List<Place?>, by_clash: List<Evidence> }

pub fn Survey.new(watchlist: Watchlist) -> Survey {
  Survey {
    firsts: List.filled(watchlist.names.count(), none),
    by_clash: List.filled(watchlist.clash_count, Evidence {}),
  }
}

// Files have to be added in order.
pub fn Survey.add(edit self, watchlist: Watchlist, file: FileSurvey) {
  for clash, track in file.tracks {
    pair = track.nearest else continue
    keep_nearer(edit @by_clash[clash].in_one_file, pair)
    @by_clash[clash].scattered = []
  }

  for spelling, place in file.firsts {
    if @firsts[spelling] is none { @firsts[spelling] = place }
    edit evidence = @by_clash[watchlist.clash_of[spelling]]
    if evidence.in_one_file is none { evidence.scattered.push(Sighting { spelling, place }) }
  }
}

// `folders` has each file's folder, as an absolute path with no slash at the end.
pub fn Survey.locate(self, watchlist: Watchlist, folders: [Str]) -> List<Located> {
  var located = List<Located>(), pairs = List<Pair>()
  for evidence in @by_clash {
    pair = evidence.in_one_file else nearest_across_files(evidence.scattered, folders)
    pairs.push(pair)
    located.push(Located {
      distance: if evidence.in_one_file is none { :folders(pair.gap) } else { :lines(pair.gap) },
      mentions: [watchlist.mention(pair.first), watchlist.mention(pair.second)],
    })
  }

  for spelling, clash in watchlist.clash_of {
    if spelling == pairs[clash].first.spelling or spelling == pairs[clash].second.spelling {
      continue
    }

    place = @firsts[spelling] else panic("a clashing spelling is in some file")
    located[clash].mentions.push(watchlist.mention(Sighting { spelling, place }))
  }

  located
}

fn Watchlist.mention(self, sighting: Sighting) -> Mention {
  Mention { name: @names.at(sighting.spelling), place: sighting.place }
}

// Each sighting climbs from its folder to the root. The shallowest go first, so the first to reach
// a folder is the nearest to it, and the best pair that meets there includes that one.
fn nearest_across_files(sightings: [Sighting], folders: [Str]) -> Pair {
  var first_to_reach = Map<Str, (Sighting, Size)>(), nearest: Pair? = none
  for sighting in sightings.sorted_by(each => folders[each.place.file].count("/")) {
    var folder = folders[sighting.place.file], steps = 0
    loop {
      (other, other_steps) = first_to_reach.get_or_insert(folder, (sighting, steps))
      if other.spelling != sighting.spelling {
        keep_nearer(edit nearest, Pair { gap: other_steps + steps, first: other, second: sighting })
      }

      (parent, some(_)) = folder.cut_last('/') else break
      folder = parent
      steps += 1
    }
  }

  nearest else panic("a clash has two spellings, and all folders share the root")
}

// Clashes that are equally near stay in the order that they appear in the files.
pub fn rank(edit located: [Located]) {
  claim is_permutation(located, old located)
  claim every later in 0..located.size {
    every earlier in 0..later {
      not is_nearer(located[later].distance, located[earlier].distance)
    }
  }

  located.sort_by(clash => {
    place = clash.mentions[0].place
    match clash.distance {
      :lines(count) => (0, count, place.file, place.line)
      :folders(count) => (1, count, place.file, place.line)
    }
  })
}

// Any distance within a file is nearer than any across files.
spec fn is_nearer(first: Distance, second: Distance) -> Bool {
  match first {
    :lines(count) => second is :folders(_) or (second is :lines(other) and count < other)
    :folders(count) => second is :folders(other) and count < other
  }
}
