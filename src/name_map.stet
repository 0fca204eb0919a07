// Maps out where a source file's names and lines are, with a bit for each byte. It works on blocks
// of 64 bytes, with no branch that depends on what's in them.
import masks
import ./lexer
import ./syntax { Language }

pub const block_size = 64

// A block's newlines, and the number of the line that it starts in.
data Lines { newlines: u64, first: Size }

// One map can be used for file after file. `in_name` is kept as bytes, so that the bits from any
// place on can be loaded at once. It ends with zeros.
pub type NameMap { in_name: List<u8> = [], lines: List<Lines> = [] }

pub fn NameMap.new() -> NameMap { NameMap {} }

pub fn NameMap.draw(edit self, source: Str, language: Language) {
  block_count = source.size / block_size + 1
  @in_name.clear()
  @in_name.grow_by(8 * block_count + 8, 0)
  @lines.truncate(block_count)
  @lines.grow_to(block_count, Lines { newlines: 0, first: 0 })
  lexer.mark_gaps(source, language, edit @in_name)
  draw_blocks(source.bytes, edit @in_name, edit @lines)
}

// `bits` has the edges of the gaps to begin with, and the bytes of the names afterward.
simd fn draw_blocks(source: [u8], edit bits: [u8], edit lines: [Lines]) {
  var carry = Carry {}
  whole_blocks = source.size / block_size
  for index in 0..whole_blocks {
    lines[index] = carry.draw(source.chunk(index, block_size), edit bits.chunk(index, 8))
  }

  var last = [u8(0); block_size]
  rest = source[whole_blocks * block_size..]
  last[..rest.size].copy_from(rest)
  lines[whole_blocks] = carry.draw(last, edit bits.chunk(whole_blocks, 8))
}

// What a block needs to know of those before it. `in_gap` has all of its bits set or none, and the
// other two only the lowest.
data Carry { in_gap: u64 = 0, in_word: u64 = 0, in_number: u64 = 0, line: Size = 1 }

inline fn Carry.draw(edit self, block: [u8], edit bits: [u8]) -> Lines {
  require block.size == block_size, bits.size == 8

  gaps = between_edges(bits.load_le64(0)) ^ @in_gap
  digits = masks.bitmask_x64(k => block[k] -% '0' < 10)
  others = masks.bitmask_x64(k => {
    ((block[k] | 0x20) -% 'a' < 26) | (block[k] == '_') | (block[k] >= 128)
  })

  // Adding a bit at the start of a number carries through it, and so clears it.
  words = (digits | others) & ~gaps
  number_starts = (digits & words & ~((words <<% 1) | @in_word)) | (words & @in_number)
  names = words & (words +% number_starts)
  bits.store_le64(0, names)

  lines = Lines { newlines: masks.bitmask_x64(k => block[k] == '\n'), first: @line }
  @in_gap = 0 -% (gaps >> 63)
  @in_word = words >> 63
  @in_number = (words ^ names) >> 63
  @line += lines.newlines.count_ones()
  lines
}

// Sets each bit that has an odd number of edges at or below it.
inline fn between_edges(edges: u64) -> u64 {
  var bits = edges
  for step in 0..6 { bits ^= bits <<% (1 << step) }
  bits
}

pub fn NameMap.block_count(self) -> Size { @lines.size }

// Names are listed a stretch of blocks at a time, so that the list stays in the fastest cache.
pub const stretch_blocks = 64

// A block has room for this many names.
const most_in_block = block_size / 2

pub const most_in_stretch = stretch_blocks * most_in_block

// Finds where the names start in the stretch that begins with this block, and returns their count.
pub simd fn NameMap.list_starts(self, first_block: Size, edit starts: [Size]) -> Size {
  require starts.size == most_in_stretch

  var count = 0
  var before = if first_block == 0 { u64(0) } else { u64(@in_name[8 * first_block - 1] >> 7) }
  for block in first_block..min(first_block + stretch_blocks, @lines.size) {
    names = @in_name.load_le64(8 * block)
    var left = names & ~((names <<% 1) | before), at = count
    before = names >> 63
    count += left.count_ones()

    // Writing eight, whether or not there are so many, saves a branch that can't be predicted.
    loop {
      edit eight = starts[at..at + 8]
      for k in 0..8 {
        eight[k] = block * block_size + masks.first_set_bit(left)
        left = masks.clear_first_set_bit(left)
      }

      if left == 0 { break }
      at += 8
    }
  }

  count
}

// One load has at least this many bits from any place on.
const reach = 56

pub inline fn NameMap.name_size(self, start: Size) -> Size {
  var size = 0
  loop {
    run = (~(@in_name.load_le64((start + size) >> 3) >> (start & 7))).trailing_zeros()
    if run < reach { return size + run }
    size += reach
  }
}

pub inline fn NameMap.line_at(self, at: Size) -> Size {
  lines = @lines[at / block_size]
  lines.first + (lines.newlines & ((u64(1) << (at % block_size)) - 1)).count_ones()
}
