// Keeps what it takes to locate any name that turns out to clash, so that no file is read twice.
// That's a few bytes for each name in each folder.
import leb128
import ./batch { Batch, FileEnd }
import ./packed { Packed }
import ./pairs { Pair }

// A batch's sightings. A spelling that's new is written as 0, since new ones count up from
// `first_new`. Any other is written as its distance from the last such, which is often small.
pub type Page { spellings: Packed, lines: Packed, files: List<FileEnd>, first_new: Size }

// Spellings are positions among all of the project's names. `pairs` has the nearest pair that
// starts with each spelling.
pub type Survey {
  pub readonly pages: List<Page> = [],
  pub readonly pairs: Map<u32, Pair> = Map(),
  pub readonly name_count: Size = 0,
}

pub fn Survey.new() -> Survey { Survey {} }

// Batches have to be added in order. `positions` has each of the batch's names among the project's.
pub fn Survey.add(edit self, batch: Batch, positions: [u32]) {
  for local in batch.pairs {
    pair = Pair { ..local, first: positions[local.first], second: positions[local.second] }
    edit kept = @pairs.get_or_insert(pair.first, pair)
    if pair.gap < kept.gap { kept = pair }
  }

  var spellings = Packed.new(), next_new = @name_count, latest = 0
  for local in batch.sightings.spellings {
    position = Int(positions[local])
    is_old = Int(position != next_new)
    spellings.push((Int(leb128.zigzag(position - latest)) + 1) * is_old)
    latest += (position - latest) * is_old
    next_new += 1 - is_old
  }

  @pages.push(Page {
    spellings: spellings.trimmed(),
    lines: batch.sightings.lines.trimmed(),
    files: batch.files,
    first_new: @name_count,
  })

  @name_count = next_new
}

// Calls `visit` with each sighting's spelling, file and line, and whether it's the spelling's
// first.
pub inline fn Page.each_sighting(self, visit: fn(Size, Size, Size, Bool)) {
  var in_spellings: Size = 0, in_lines: Size = 0, start = 0, next_new = @first_new, latest = 0
  for file in @files {
    var line = 0
    for _ in start..file.end {
      written = @spellings.next(edit in_spellings)
      line += @lines.next(edit in_lines)
      is_old = Int(written != 0)
      latest += leb128.from_zigzag(u64(written - is_old))
      visit(next_new + (latest - next_new) * is_old, file.file, line, written == 0)
      next_new += 1 - is_old
    }

    start = file.end
  }
}
