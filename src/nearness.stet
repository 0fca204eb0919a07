// Finds where each clash's spellings come closest to each other, and ranks the clashes by that.
import parallel
import ./batch { Pair }
import ./clashes { Clash }
import ./folders { FolderTree }
import ./survey { Page, Survey }

// `file` is a position in the list of files.
pub data Place { file: Size, line: Size }

// Across files, it counts the steps up and down from one file's folder to the other's.
pub type Distance = lines(Size) | folders(Size)

// `spelling` is a position among the project's names.
pub data Mention { spelling: Size, place: Place }

// There's a mention for each spelling. The first two are the nearest pair, which are `distance`
// apart, and the others are where they first appear.
pub data Located { distance: Distance, mentions: List<Mention> }

// The two mentions that are nearest, and how far apart they are.
data Nearest { gap: Size, first: Mention, second: Mention }

const no_clash = u32.max_value()

// Returns the clashes with their places, nearest first. `folder_of` has each file's folder.
pub fn locate(
  clashes: [Clash],
  take survey: Survey,
  folder_of: [Size],
  tree: FolderTree,
) -> List<Located> {
  evidence = gather(clashes, survey)
  var located = List<Located>(), arrivals = List<Arrival?>.filled(tree.count(), none)
  for clash, pair in evidence.pairs {
    own = evidence.mentions[evidence.bounds[clash]..evidence.bounds[clash + 1]]
    located.push(
      if pair is some(found) {
        with_others(:lines(found.gap), nearest_in_file(found), own)
      } else {
        nearest = nearest_across_files(clash, own, folder_of, tree, edit arrivals)
        with_others(:folders(nearest.gap), nearest, own)
      }
    )
  }

  _ = take evidence
  rank(edit located)
  located
}

// Each clash has its nearest pair within a file, if there is one, and the mentions from its bound
// to the next. Those are in the order of the files.
data Evidence { pairs: List<Pair?>, mentions: List<Mention>, bounds: List<Size> }

fn gather(clashes: [Clash], take survey: Survey) -> Evidence {
  var clash_of = List.filled(survey.name_count, no_clash)
  for index, clash in clashes {
    for spelling in clash { clash_of[spelling] = u32(index) }
  }

  // Of two pairs that are equally near, the earlier one is kept.
  var pairs = List<Pair?>.filled(clashes.size, none)
  for spelling, pair in survey.pairs {
    edit kept = pairs[clash_of[spelling]]
    if kept is some(other) and (other.gap, other.file) < (pair.gap, pair.file) { continue }
    kept = pair
  }

  is_across_files = pairs.map(pair => pair is none)
  by_page = parallel.map(survey.pages, page => mentions_in(page, clash_of, is_across_files))
  _ = take survey

  // Each bound starts at its clash's end, and moves back as the mentions are put in.
  var bounds = List<Size>.filled(clashes.size + 1, 0)
  for page in by_page {
    for mention in page { bounds[clash_of[mention.spelling]] += 1 }
  }

  for clash in 0..clashes.size { bounds[clash + 1] += bounds[clash] }
  var mentions =
    List.filled(bounds[clashes.size], Mention { spelling: 0, place: Place { file: 0, line: 0 } })
  for page in reverse by_page {
    for mention in reverse page {
      edit bound = bounds[clash_of[mention.spelling]]
      bound -= 1
      mentions[bound] = mention
    }
  }

  Evidence { pairs, mentions, bounds }
}

// A clash that has a pair in one file needs only the first sighting of each spelling.
simd fn mentions_in(page: Page, clash_of: [u32], is_across_files: [Bool]) -> List<Mention> {
  var mentions = List<Mention>()
  page.each_sighting((spelling, file, line, is_first) => {
    clash = clash_of[spelling]
    if clash != no_clash and (is_first or is_across_files[clash]) {
      mentions.push(Mention { spelling, place: Place { file, line } })
    }
  })

  mentions
}

// Spellings are numbered as they first appear, so a first mention has a higher one than any before.
fn with_others(distance: Distance, nearest: Nearest, all: [Mention]) -> Located {
  var mentions: List<Mention> = [nearest.first, nearest.second], highest = -1
  for mention in all {
    spelling = mention.spelling
    if spelling > highest
        and spelling != nearest.first.spelling
        and spelling != nearest.second.spelling {
      mentions.push(mention)
    }

    highest = max(highest, spelling)
  }

  Located { distance, mentions }
}

fn nearest_in_file(pair: Pair) -> Nearest {
  Nearest {
    gap: pair.gap,
    first: Mention { spelling: pair.first, place: Place { file: pair.file, line: pair.line } },
    second: Mention {
      spelling: pair.second,
      place: Place { file: pair.file, line: pair.line + pair.gap },
    },
  }
}

// The first of a clash's mentions to reach a folder, and how many steps that took.
data Arrival { clash: Size, mention: Mention, steps: Size }

// Each mention climbs from its folder to the root. The shallowest go first, so the first to reach a
// folder is the nearest to it, and the best pair that meets there includes that one. `arrivals` has
// an item for each folder, which may be left over from another clash.
fn nearest_across_files(
  clash: Size,
  mentions: [Mention],
  folder_of: [Size],
  tree: FolderTree,
  edit arrivals: [Arrival?],
) -> Nearest {
  var nearest: Nearest? = none
  for mention in mentions.sorted_by(each => tree.depth(folder_of[each.place.file])) {
    var folder = folder_of[mention.place.file], steps = 0
    loop {
      if arrivals[folder] is some(other) and other.clash == clash {
        gap = other.steps + steps
        is_best = not (nearest is some(kept) and kept.gap <= gap)
        if is_best and other.mention.spelling != mention.spelling {
          nearest = Nearest { gap, first: other.mention, second: mention }
        }
      } else {
        arrivals[folder] = Arrival { clash, mention, steps }
      }

      if folder == folders.root { break }
      folder = tree.parent(folder)
      steps += 1
    }
  }

  nearest else panic("a clash has two spellings, and all folders share the root")
}

// Clashes that are equally near stay in the order that they appear in the files.
pub fn rank(edit located: [Located]) {
  claim is_permutation(located, old located)
  claim every later in 0..located.size {
    every earlier in 0..later {
      not is_nearer(located[later].distance, located[earlier].distance)
    }
  }

  located.sort_by(clash => {
    place = clash.mentions[0].place
    match clash.distance {
      :lines(count) => (0, count, place.file, place.line)
      :folders(count) => (1, count, place.file, place.line)
    }
  })
}

// Any distance within a file is nearer than any across files.
spec fn is_nearer(first: Distance, second: Distance) -> Bool {
  match first {
    :lines(count) => second is :folders(_) or (second is :lines(other) and count < other)
    :folders(count) => second is :folders(other) and count < other
  }
}
