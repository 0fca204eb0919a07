// Finds where each clash's spellings come closest to each other, and ranks the clashes by that.
import parallel
import ./clashes { Clash }
import ./folders { FolderTree }
import ./packed { Packed }
import ./pairs { Pair }
import ./survey { Page, Survey }

// `file` is a position in the list of files.
pub data Place { file: Size, line: Size }

// Across files, it counts the steps up and down from one file's folder to the other's.
pub type Distance = lines(Size) | folders(Size)

// `spelling` is a position among the project's names.
pub data Mention { spelling: Size, place: Place }

// There's a mention for each spelling. The first two are the nearest pair, which are `distance`
// apart, and the others are where they first appear.
pub data Located { distance: Distance, mentions: List<Mention> }

// The two mentions that are nearest, and how far apart they are.
data Nearest { gap: Size, first: Mention, second: Mention }

const no_clash = u32.max_value()

// `pairs` has each clash's nearest pair within a file, if there is one.
data Evidence { clash_of: List<u32>, pairs: List<Pair?>, is_across_files: List<Bool> }

// The pages are read in this many runs, and the clashes are located in this many shares. In
// between, the mentions stay packed, since there can be millions.
const part_count = 32

// Returns the clashes with their places, nearest first. `folder_of` has each file's folder.
pub fn locate(
  clashes: [Clash],
  take survey: Survey,
  folder_of: [u32],
  tree: FolderTree,
) -> List<Located> {
  if clashes.is_empty() { return [] }
  evidence = Evidence.new(clashes, survey)
  share_bits = (clashes.size / part_count).bit_width()
  runs = parallel.map(survey.pages.chunks(survey.pages.size.ceil_div(part_count)).list(), pages => {
    evidence.pack_mentions(pages, share_bits)
  })

  _ = take survey
  shares = parallel.filled_by(runs[0].size, share => {
    evidence.locate_share(unpack_mentions(runs, share), folder_of, tree)
  })

  var located = List<Located>()
  for share in take shares { located.append(share) }
  rank(edit located)
  located
}

fn Evidence.new(clashes: [Clash], survey: Survey) -> Evidence {
  var clash_of = List.filled(survey.name_count, no_clash)
  for index, clash in clashes {
    for spelling in clash { clash_of[spelling] = u32(index) }
  }

  // Of two pairs that are equally near, the earlier one is kept.
  var pairs = List<Pair?>.filled(clashes.size, none)
  for spelling, pair in survey.pairs {
    edit kept = pairs[clash_of[spelling]]
    if kept is some(other) and (other.gap, other.file) < (pair.gap, pair.file) { continue }
    kept = pair
  }

  Evidence { clash_of, is_across_files: pairs.map(pair => pair is none), pairs }
}

// Returns the mentions for each share, which is a clash's position without its lowest `share_bits`.
// A clash that has a pair in one file needs only the first sighting of each spelling.
simd fn Evidence.pack_mentions(self, pages: [Page], share_bits: Int) -> List<Packed> {
  var shares = List.filled(((@pairs.size - 1) >> share_bits) + 1, Packed.new())
  for page in pages {
    page.each_sighting((spelling, file, line, is_first) => {
      clash = @clash_of[spelling]
      if clash != no_clash and (is_first or @is_across_files[clash]) {
        for number in [spelling, file, line] { shares[Int(clash) >> share_bits].push(number) }
      }
    })
  }

  shares.map(share => share.trimmed())
}

fn unpack_mentions(runs: [List<Packed>], share: Size) -> List<Mention> {
  var mentions = List<Mention>()
  for run in runs {
    var at: Size = 0
    while at < run[share].end {
      spelling = run[share].next(edit at)
      file = run[share].next(edit at)
      mentions.push(Mention { spelling, place: Place { file, line: run[share].next(edit at) } })
    }
  }

  mentions
}

// The mentions are in the order of the files.
fn Evidence.locate_share(
  self,
  take mentions: List<Mention>,
  folder_of: [u32],
  tree: FolderTree,
) -> List<Located> {
  mentions.sort_by_int(mention => @clash_of[mention.spelling])
  var located = List<Located>(), arrivals = List.filled(tree.count(), Arrival {})
  for own in mentions.chunks_by(mention => @clash_of[mention.spelling]) {
    clash = @clash_of[own[0].spelling]
    located.push(
      if @pairs[clash] is some(pair) {
        with_others(:lines(pair.gap), nearest_in_file(pair), own)
      } else {
        nearest = nearest_across_files(clash, own, folder_of, tree, edit arrivals)
        with_others(:folders(nearest.gap), nearest, own)
      }
    )
  }

  located
}

// Spellings are numbered as they first appear, so a first mention has a higher one than any before.
fn with_others(distance: Distance, nearest: Nearest, all: [Mention]) -> Located {
  var mentions: List<Mention> = [nearest.first, nearest.second], highest = -1
  for mention in all {
    spelling = mention.spelling
    if spelling > highest
        and spelling != nearest.first.spelling
        and spelling != nearest.second.spelling {
      mentions.push(mention)
    }

    highest = max(highest, spelling)
  }

  Located { distance, mentions }
}

fn nearest_in_file(pair: Pair) -> Nearest {
  Nearest {
    gap: pair.gap,
    first: Mention { spelling: pair.first, place: Place { file: pair.file, line: pair.line } },
    second: Mention {
      spelling: pair.second,
      place: Place { file: pair.file, line: pair.line + pair.gap },
    },
  }
}

// The position of the first of a clash's mentions to reach a folder, and how many steps that took.
data Arrival { clash: u32 = no_clash, steps: u32 = 0, mention: Size = 0 }

// Each mention climbs from its folder to the root. The shallowest go first, so the first to reach a
// folder is the nearest to it, and the best pair that meets there includes that one. `arrivals` has
// an item for each folder, which may be left over from another clash.
fn nearest_across_files(
  clash: u32,
  mentions: [Mention],
  folder_of: [u32],
  tree: FolderTree,
  edit arrivals: [Arrival],
) -> Nearest {
  var nearest: Nearest? = none
  by_depth = mentions.sorted_by(each => tree.depth(folder_of[each.place.file]))
  for index, mention in by_depth {
    var folder = Int(folder_of[mention.place.file]), steps = 0
    loop {
      edit arrival = arrivals[folder]
      if arrival.clash != clash {
        arrival = Arrival { clash, steps: u32(steps), mention: index }
      }

      (other, gap) = (by_depth[arrival.mention], steps + arrival.steps)
      is_best = not (nearest is some(kept) and kept.gap <= gap)
      if is_best and other.spelling != mention.spelling {
        nearest = Nearest { gap, first: other, second: mention }
      }

      if folder == folders.root { break }
      folder = tree.parent(folder)
      steps += 1
    }
  }

  nearest else panic("a clash has two spellings, and all folders share the root")
}

// Clashes that are equally near stay in the order that they appear in the files.
pub fn rank(edit located: [Located]) {
  claim is_permutation(located, old located)
  claim every later in 0..located.size {
    every earlier in 0..later {
      not is_nearer(located[later].distance, located[earlier].distance)
    }
  }

  located.sort_by(clash => {
    place = clash.mentions[0].place
    match clash.distance {
      :lines(count) => (0, count, place.file, place.line)
      :folders(count) => (1, count, place.file, place.line)
    }
  })
}

// Any distance within a file is nearer than any across files.
spec fn is_nearer(first: Distance, second: Distance) -> Bool {
  match first {
    :lines(count) => second is :folders(_) or (second is :lines(other) and count < other)
    :folders(count) => second is :folders(other) and count < other
  }
}
