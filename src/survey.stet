// Keeps what it takes to locate any name that turns out to clash, so that no file is read twice.
// That's a few bytes for each name in each folder.
import leb128
import ./batch { Batch, FileEnd }
import ./packed { Packed }
import ./pairs { Content, Pair, are_alike, are_together }
import ./spoken { Sound }

// A batch's sightings. A spelling that's new is written as 0, since new ones count up from
// `first_new`. Any other is written as its distance from the last such, which is often small.
pub type Page { spellings: Packed, lines: Packed, files: List<FileEnd>, first_new: Size }

// Spellings are positions among all of the project's names. `pairs` has the nearest pair that
// starts with each spelling. For claims, `forms` has each name's spoken form.
pub type Survey {
  pub readonly pages: List<Page> = [],
  pub readonly pairs: Map<u32, Pair> = Map(),
  pub readonly name_count: Size = 0,
  pub readonly forms: ProofOnly<List<Sound>> = proof_only([]),
  pub readonly contents: ProofOnly<List<Content>> = proof_only([]),
}

// Each pair is really in its file, and each sound that has two spellings in a file has a pair.
pub spec fn Survey.has_true_pairs(self) -> Bool {
  (every first, pair in @pairs { first == pair.first and pair.is_true(@contents, @forms) })
    and every content in @contents { is_covered(content, @pairs, @forms) }
}

// Each sound that has two spellings in this file has a pair.
spec fn is_covered(content: Content, pairs: Map<u32, Pair>, forms: [Sound]) -> Bool {
  every first in content.spellings {
    first < forms.size and every second in content.spellings {
      if are_alike(forms, first, second) {
        any key, _ in pairs { forms.get(key) == forms[first] }
      }
    }
  }
}

// A batch's file, with its spellings among the project's.
spec fn renumbered(content: Content, positions: [u32]) -> Content {
  Content { ..content, spellings: content.spellings.map(local => positions.get(local) else 0) }
}

pub fn Survey.new() -> Survey {
  claim result.forms.size == 0 and result.has_true_pairs()

  Survey {}
}

// Batches have to be added in order. `positions` has each of the batch's names among the project's,
// whose spoken forms are now `forms`.
pub fn Survey.add(edit self, batch: Batch, positions: [u32], forms: ProofOnly<List<Sound>>) {
  spec added = batch.contents.map(content => renumbered(content, positions))
  spec fits = (old self).has_true_pairs()
    and (old @forms).is_prefix_of(forms)
    and positions.size == batch.forms.size
    and every local, position in positions {
      forms.get(position) == batch.forms[local]
        and every earlier in 0..local { positions[earlier] != position }
    }

  claim @forms == forms and @contents == old @contents + added
  claim if fits { @has_true_pairs() }

  spec contents = @contents + added
  for index, local in batch.pairs {
    invariant if fits {
      every first, pair in @pairs { first == pair.first and pair.is_true(contents, forms) }
    }

    invariant every first, _ in old @pairs { @pairs.has(first) }
    invariant if fits {
      every done in 0..index { @pairs.has(positions[batch.pairs[done].first]) }
    }

    pair = Pair { ..local, first: positions[local.first], second: positions[local.second] }
    proof stay_together(batch.contents, positions, local)
    prove if fits { pair.is_true(contents, forms) }
    edit kept = @pairs.get_or_insert(pair.first, pair)
    if pair.gap < kept.gap { kept = pair }
  }

  prove if fits {
    every content in @contents { is_covered(content, @pairs, forms) }
  }

  prove if fits {
    every content in batch.contents { is_covered(renumbered(content, positions), @pairs, forms) }
  }

  @forms = proof_only(forms)
  @contents = proof_only(contents)

  var spellings = Packed.new(), next_new = @name_count, latest = 0
  for local in batch.sightings.spellings {
    position = Int(positions[local])
    is_old = Int(position != next_new)
    spellings.push((Int(leb128.zigzag(position - latest)) + 1) * is_old)
    latest += (position - latest) * is_old
    next_new += 1 - is_old
  }

  @pages.push(Page {
    spellings: spellings.trimmed(),
    lines: batch.sightings.lines.trimmed(),
    files: batch.files,
    first_new: @name_count,
  })

  @name_count = next_new
}

proof fn stay_together(contents: [Content], positions: [u32], pair: Pair) {
  require are_together(contents, pair.file, pair.first, pair.second)
  require pair.first < positions.size, pair.second < positions.size

  spec added = contents.map(content => renumbered(content, positions))
  claim are_together(added, pair.file, positions[pair.first], positions[pair.second])
}

// Calls `visit` with each sighting's spelling, file and line, and whether it's the spelling's
// first.
pub inline fn Page.each_sighting(self, visit: fn(Size, Size, Size, Bool)) {
  var in_spellings: Size = 0, in_lines: Size = 0, start = 0, next_new = @first_new, latest = 0
  for file in @files {
    var line = 0
    for _ in start..file.end {
      written = @spellings.next(edit in_spellings)
      line += @lines.next(edit in_lines)
      is_old = Int(written != 0)
      latest += leb128.from_zigzag(u64(written - is_old))
      visit(next_new + (latest - next_new) * is_old, file.file, line, written == 0)
      next_new += 1 - is_old
    }

    start = file.end
  }
}
