// Finds where each clash's spellings come closest to each other, and ranks the clashes by that.
import parallel
import ./clashes { Clash, are_clashes, is_clash, is_rising }
import ./folders { FolderTree }
import ./packed { Packed }
import ./pairs { Content, Pair, are_together }
import ./spoken { Sound }
import ./survey { Page, Survey }

part proofs/nearness

// `file` is a position in the list of files.
pub data Place { file: Size, line: Size }

// Across files, it counts the steps up and down from one file's folder to the other's.
pub type Distance = lines(Size) | folders(Size)

// `spelling` is a position among the project's names.
pub data Mention { spelling: Size, place: Place }

// There's a mention for each spelling. The first two are the nearest pair, which are `distance`
// apart, and the others are where they first appear.
pub data Located { distance: Distance, mentions: List<Mention> }

// The two mentions that are nearest, and how far apart they are.
data Nearest { gap: Size, first: Mention, second: Mention }

const no_clash = u32.max_value()

// `pairs` has each clash's nearest pair within a file, if there is one.
data Evidence { clash_of: List<u32>, pairs: List<Pair?>, is_across_files: List<Bool> }

// Whether two of these spellings were met in one file.
pub spec fn shares_a_file(clash: [Int], contents: [Content]) -> Bool {
  any content in contents {
    any first in clash {
      any second in clash {
        first != second and content.has(first) and content.has(second)
      }
    }
  }
}

pub spec fn Located.has(self, spelling: Int) -> Bool {
  any mention in @mentions { mention.spelling == spelling }
}

pub spec fn Located.is_within_a_file(self, contents: [Content]) -> Bool {
  any content in contents {
    any first in @mentions {
      any second in @mentions {
        first.spelling != second.spelling
          and content.has(first.spelling)
          and content.has(second.spelling)
      }
    }
  }
}

// Whether it mentions each of the clash's spellings once, and no other.
spec fn Located.lists(self, clash: [Int]) -> Bool {
  @mentions.size >= 2
    and @mentions.all_distinct(mention => mention.spelling)
    and (every mention in @mentions { clash.has(mention.spelling) })
    and every spelling in clash { @has(spelling) }
}

// Its distance is in lines just if two of its spellings share a file, and then its first two do.
spec fn Located.describes(self, clash: [Int], contents: [Content]) -> Bool {
  @lists(clash)
    and (@distance is :lines(_)) == shares_a_file(clash, contents)
    and if @distance is :lines(_) {
      spec (first, second) = (@mentions[0], @mentions[1])
      first.place.file == second.place.file
        and are_together(contents, first.place.file, first.spelling, second.spelling)
    }
}

// Whether each has two or more spellings, and a sound of its own.
pub spec fn are_apart(located: [Located], forms: [Sound]) -> Bool {
  (every each in located { each.mentions.size >= 2 })
    and located.all_distinct(each => each.sound(forms))
}

spec fn Located.sound(self, forms: [Sound]) -> Sound? {
  forms.get((try @mentions.first()).spelling)
}

// The pages are read in this many runs, and the clashes are located in this many shares. In
// between, the mentions stay packed, since there can be millions.
const part_count = 32

// Returns the clashes with their places, nearest first. `folder_of` has each file's folder.
pub fn locate(
  clashes: [Clash],
  take survey: Survey,
  folder_of: [u32],
  tree: FolderTree,
) -> List<Located> {
  proved require survey.has_true_pairs(), are_clashes(clashes, survey.forms)
  claim result.size == clashes.size and is_ranked(result) and are_apart(result, survey.forms)
  claim every clash in clashes {
    any each in result { each.describes(clash, survey.contents) }
  }

  claim every each in result {
    (each.distance is :lines(_)) == each.is_within_a_file(survey.contents)
  }

  claim every each in result {
    any clash in clashes { each.describes(clash, survey.contents) }
  }

  if clashes.is_empty() { return [] }
  contents: ProofOnly<List<Content>> = proof_only(survey.contents)
  spec forms = survey.forms
  evidence = Evidence.new(clashes, survey)
  share_bits = (clashes.size / part_count).bit_width()
  runs = parallel.map(survey.pages.chunks(survey.pages.size.ceil_div(part_count)).list(), pages => {
    evidence.pack_mentions(pages, share_bits)
  })

  _ = take survey
  share_size = 1 << share_bits
  shares = parallel.filled_by(clashes.size.ceil_div(share_size), share => {
    start = share * share_size
    evidence.locate_share(
      clashes,
      start,
      min(start + share_size, clashes.size),
      unpack_mentions(runs, share),
      folder_of,
      tree,
      contents,
    )
  })

  var located = List<Located>()
  spec all_shares = shares
  for index, share in take shares {
    invariant located.size == min(index * share_size, clashes.size)
    invariant every at, each in located { each.describes(clashes[at], contents) }

    prove are_located(
      all_shares[index],
      clashes,
      located.size,
      min((index + 1) * share_size, clashes.size),
      contents,
    )
    located.append(share)
  }

  // A clash's first mention has the clash's sound, so no two have the same one.
  prove every at, each in located { each.sound(forms) == forms[clashes[at][0]] }
  prove are_apart(located, forms)
  spec unranked = located
  rank(edit located)
  proof permutation_has_same_items(located, unranked)
  located
}

fn Evidence.new(clashes: [Clash], survey: Survey) -> Evidence {
  require clashes.size <= no_clash
  proved require survey.has_true_pairs(), are_clashes(clashes, survey.forms)
  claim result.is_about(clashes, survey.contents)

  clash_of = number_spellings(clashes, survey.name_count, proof_only(survey.forms))

  // Of two pairs that are equally near, the earlier one is kept.
  var pairs = List<Pair?>.filled(clashes.size, none)
  for spelling, pair in survey.pairs {
    invariant every index, each in pairs {
      if each is some(own) { is_pair_of(own, clashes[index], survey.contents) }
    }

    invariant every key, _ in survey.pairs {
      _rest.has(key)
        or (key < clash_of.size and clash_of[key] < pairs.size and pairs[clash_of[key]] is not none)
    }

    edit kept = pairs[clash_of[spelling]]
    if kept is some(other) and (other.gap, other.file) < (pair.gap, pair.file) { continue }
    kept = pair
  }

  prove every index, clash in clashes {
    if shares_a_file(clash, survey.contents) { pairs[index] is not none }
  } by {
    has_a_pair(clash, survey)
  }

  Evidence { clash_of, is_across_files: pairs.map(pair => pair is none), pairs }
}

// Returns each spelling's clash.
fn number_spellings(
  clashes: [Clash],
  name_count: Size,
  forms: ProofOnly<List<Sound>>,
) -> List<u32> {
  proved require are_clashes(clashes, forms)
  claim every spelling, clash in result {
    clash == no_clash or (clash < clashes.size and clashes[clash].has(spelling))
  }

  claim every index, clash in clashes {
    every spelling in clash { result.get(spelling) == index }
  }

  var clash_of = List.filled(name_count, no_clash)
  for index, clash in clashes {
    for spelling in clash {
      invariant every done in 0..index {
        every other in clashes[done] { clash_of.get(other) == done }
      }

      clash_of[spelling] = u32(index)
    }
  }

  clash_of
}

// Returns the mentions for each share, which is a clash's position without its lowest `share_bits`.
// A clash that has a pair in one file needs only the first sighting of each spelling.
simd fn Evidence.pack_mentions(self, pages: [Page], share_bits: Int) -> List<Packed> {
  var shares = List.filled(((@pairs.size - 1) >> share_bits) + 1, Packed.new())
  for page in pages {
    page.each_sighting((spelling, file, line, is_first) => {
      clash = @clash_of[spelling]
      if clash != no_clash and (is_first or @is_across_files[clash]) {
        for number in [spelling, file, line] { shares[Int(clash) >> share_bits].push(number) }
      }
    })
  }

  shares.map(share => share.trimmed())
}

fn unpack_mentions(runs: [List<Packed>], share: Size) -> List<Mention> {
  var mentions = List<Mention>()
  for run in runs {
    var at: Size = 0
    while at < run[share].end {
      spelling = run[share].next(edit at)
      file = run[share].next(edit at)
      mentions.push(Mention { spelling, place: Place { file, line: run[share].next(edit at) } })
    }
  }

  mentions
}

// Locates the clashes from `start` up to `end`. Their mentions are in the order of the files.
fn Evidence.locate_share(
  self,
  clashes: [Clash],
  start: Size,
  end: Size,
  take mentions: List<Mention>,
  folder_of: [u32],
  tree: FolderTree,
  contents: ProofOnly<List<Content>>,
) -> List<Located> {
  proved require start <= end <= clashes.size, @is_about(clashes, contents)
  claim are_located(result, clashes, start, end, contents)

  mentions.sort_by_int(mention => @clash_of[mention.spelling])
  var located = List<Located>()
  var arrivals = List.filled(tree.count(), Arrival {})
  var rest = mentions[..]
  for index in start..end {
    invariant are_located(located, clashes, start, index, contents)

    clash = clashes[index]
    own = rest[..@count_in(index, rest)]
    rest = rest[own.size..]
    one = if @pairs[index] is some(pair) {
      with_others(:lines(pair.gap), nearest_in_file(pair), clash, own)
    } else {
      nearest = nearest_across_files(u32(index), own, folder_of, tree, edit arrivals)
      with_others(:folders(nearest.gap), nearest, clash, own)
    }

    located.push(one)
  }

  located
}

// Counts the mentions at the front that are of this clash.
inline fn Evidence.count_in(self, clash: Size, mentions: [Mention]) -> Size {
  claim result <= mentions.size
  claim every at in 0..result { @clash_of.get(mentions[at].spelling) == clash }

  var count = 0
  while count < mentions.size and @clash_of[mentions[count].spelling] == clash { count += 1 }
  count
}

// Spellings are numbered as they first appear, so their first mentions come in the clash's order.
fn with_others(distance: Distance, nearest: Nearest, clash: Clash, all: [Mention]) -> Located {
  spec first = nearest.first.spelling
  spec second = nearest.second.spelling
  proved require is_rising(clash), first != second, clash.has(first), clash.has(second)
  claim result.lists(clash) and result.distance == distance
  claim result.mentions[0] == nearest.first and result.mentions[1] == nearest.second

  var mentions: List<Mention> = [nearest.first, nearest.second], found = 0
  for mention in all {
    invariant every at in 2..mentions.size { clash[..found].has(mentions[at].spelling) }
    invariant every at in 0..found {
      any each in mentions { each.spelling == clash[at] }
    }

    spelling = mention.spelling
    if clash.get(found) != spelling { continue }
    found += 1
    if spelling != nearest.first.spelling and spelling != nearest.second.spelling {
      mentions.push(mention)
    }
  }

  if found < clash.size { panic("every spelling was sighted") }
  Located { distance, mentions }
}

fn nearest_in_file(pair: Pair) -> Nearest {
  Nearest {
    gap: pair.gap,
    first: Mention { spelling: pair.first, place: Place { file: pair.file, line: pair.line } },
    second: Mention {
      spelling: pair.second,
      place: Place { file: pair.file, line: pair.line + pair.gap },
    },
  }
}

// The position of the first of a clash's mentions to reach a folder, and how many steps that took.
data Arrival { clash: u32 = no_clash, steps: u32 = 0, mention: Size = 0 }

// Each mention climbs from its folder to the root. The shallowest go first, so the first to reach a
// folder is the nearest to it, and the best pair that meets there includes that one. `arrivals` has
// an item for each folder, which may be left over from another clash.
fn nearest_across_files(
  clash: u32,
  mentions: [Mention],
  folder_of: [u32],
  tree: FolderTree,
  edit arrivals: [Arrival],
) -> Nearest {
  claim result.is_among(mentions)

  var nearest: Nearest? = none
  by_depth = mentions.sorted_by(each => tree.depth(folder_of[each.place.file]))
  for index, mention in by_depth {
    invariant if nearest is some(kept) { kept.is_among(mentions) }

    var folder = Int(folder_of[mention.place.file]), steps = 0
    loop {
      edit arrival = arrivals[folder]
      if arrival.clash != clash {
        arrival = Arrival { clash, steps: u32(steps), mention: index }
      }

      (other, gap) = (by_depth[arrival.mention], steps + arrival.steps)
      is_best = not (nearest is some(kept) and kept.gap <= gap)
      if is_best and other.spelling != mention.spelling {
        nearest = Nearest { gap, first: other, second: mention }
      }

      if folder == folders.root { break }
      folder = tree.parent(folder)
      steps += 1
    }
  }

  nearest else panic("a clash has two spellings, and all folders share the root")
}

// Clashes that are equally near stay in the order that they appear in the files.
pub fn rank(edit located: [Located]) {
  claim is_permutation(located, old located)
  claim is_ranked(located)

  located.sort_by(clash => {
    place = clash.mentions[0].place
    match clash.distance {
      :lines(count) => (0, count, place.file, place.line)
      :folders(count) => (1, count, place.file, place.line)
    }
  })
}

pub spec fn is_ranked(located: [Located]) -> Bool {
  every later in 0..located.size {
    every earlier in 0..later {
      not is_nearer(located[later].distance, located[earlier].distance)
    }
  }
}

// Any distance within a file is nearer than any across files.
spec fn is_nearer(first: Distance, second: Distance) -> Bool {
  match first {
    :lines(count) => second is :folders(_) or (second is :lines(other) and count < other)
    :folders(count) => second is :folders(other) and count < other
  }
}
