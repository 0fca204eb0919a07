// What each stage of locating the clashes has done.
part of nearness

// Whether these describe the clashes from `start` up to `end`, in order.
spec fn are_located(
  located: [Located],
  clashes: [List<Int>],
  start: Int,
  end: Int,
  contents: [Content],
) -> Bool {
  0 <= start <= end <= clashes.size
    and located.size == end - start
    and every at, each in located { each.describes(clashes[start + at], contents) }
}

spec fn Evidence.is_about(self, clashes: [List<Int>], contents: [Content]) -> Bool {
  @pairs.size == clashes.size
    and clashes.size <= no_clash
    and (every spelling, clash in @clash_of {
      clash == no_clash or (clash < clashes.size and clashes[clash].has(spelling))
    })
    and every index, clash in clashes {
      is_rising(clash)
        and (@pairs[index] is not none) == shares_a_file(clash, contents)
        and if @pairs[index] is some(pair) { is_pair_of(pair, clash, contents) }
    }
}

spec fn is_pair_of(pair: Pair, clash: [Int], contents: [Content]) -> Bool {
  pair.first != pair.second
    and clash.has(pair.first)
    and clash.has(pair.second)
    and are_together(contents, pair.file, pair.first, pair.second)
}

proof fn has_a_pair(clash: [Int], survey: Survey) {
  require survey.has_true_pairs(),
    is_clash(clash, survey.forms),
    shares_a_file(clash, survey.contents)
  claim any key, _ in survey.pairs { clash.has(key) }
}

spec fn Nearest.is_among(self, mentions: [Mention]) -> Bool {
  @first.spelling != @second.spelling and mentions.has(@first) and mentions.has(@second)
}
