// Keeps what it takes to locate any name that turns out to clash, so that no file is read twice.
// That's a few bytes for each name in each folder.
import ./batch { Batch, FileEnd, Pair }

// A batch's sightings. Each is two packed numbers: its spelling's position plus one, and the lines
// since the last sighting in its file. A spelling that's new has 0 for the first number, since new
// ones count up from `first_new`.
pub type Page { packed: List<u8>, files: List<FileEnd>, first_new: Size }

// Spellings are positions among all of the project's names. `pairs` has the nearest pair that
// starts with each spelling.
pub type Survey {
  pub readonly pages: List<Page> = [],
  pub readonly pairs: Map<u32, Pair> = Map(),
  pub readonly name_count: Size = 0,
}

pub fn Survey.new() -> Survey { Survey {} }

// Batches have to be added in order. `positions` has each of the batch's names among the project's.
pub fn Survey.add(edit self, batch: Batch, positions: [u32]) {
  for local in batch.pairs {
    pair = Pair { ..local, first: positions[local.first], second: positions[local.second] }
    edit kept = @pairs.get_or_insert(pair.first, pair)
    if pair.gap < kept.gap { kept = pair }
  }

  var packed = List<u8>.filled(16 * batch.sightings.size + 8, 0)
  var at = 0, start = 0, next_new = @name_count
  for file in batch.files {
    var line = 0
    for sighting in batch.sightings[start..file.end] {
      position = Int(positions[sighting.spelling])
      is_new = position == next_new
      next_new += Int(is_new)
      at = pack(edit packed, at, (position + 1) * Int(not is_new))
      at = pack(edit packed, at, sighting.line - replace(edit line, sighting.line))
    }

    start = file.end
  }

  @pages.push(Page { packed: copy packed[..at + 8], files: batch.files, first_new: @name_count })
  @name_count = next_new
}

// Calls `visit` with each sighting's spelling, file and line, and whether it's the spelling's
// first.
pub inline fn Page.each_sighting(self, visit: fn(Size, Size, Size, Bool)) {
  var at = 0, start = 0, next_new = @first_new
  for file in @files {
    var line = 0
    for _ in start..file.end {
      known = unpack(@packed, edit at)
      line += unpack(@packed, edit at)
      visit(known - 1 + (next_new + 1) * Int(known == 0), file.file, line, known == 0)
      next_new += Int(known == 0)
    }

    start = file.end
  }
}

// A packed number's lowest three bits count its bytes after the first. Unlike LEB128, that takes no
// branch to write or to read. Returns where the number ends.
inline fn pack(edit packed: [u8], at: Size, number: Size) -> Size {
  bits = u64(number) << 3
  extra = ((bits | 1).bit_width() - 1) / 8
  packed.store_le64(at, bits | u64(extra))
  at + extra + 1
}

inline fn unpack(packed: [u8], edit at: Int) -> Size {
  bits = packed.load_le64(at)
  extra = Int(bits & 7)
  at += extra + 1
  Int((bits & (u64.max_value() >> (56 - 8 * extra))) >> 3)
}
