// Maps out where a source file's names and lines are, with a bit for each byte. It works on blocks
// of 64 bytes, with no branch that depends on what's in them.
import masks
import ./lexer
import ./name_list { Name }
import ./syntax { Language }

pub const block_size = 64

// A block's newlines, and the number of the line that it starts in.
data Lines { newlines: u64, first: Size }

// One map can be used for file after file. `in_name` is kept as bytes, so that the bits from any
// place on can be loaded at once. It ends with zeros. `tail` has a copy of the text from the first
// stretch that would run past its end, with room to spare.
pub type NameMap { in_name: List<u8> = [], lines: List<Lines> = [], tail: List<u8> = [] }

pub fn NameMap.new() -> NameMap { NameMap {} }

pub fn NameMap.draw(edit self, source: Str, language: Language) {
  block_count = source.size / block_size + 1
  @in_name.clear()
  @in_name.grow_by(8 * block_count + stretch_bits_size, 0)
  @lines.truncate(block_count)
  @lines.grow_to(block_count, Lines { newlines: 0, first: 0 })
  lexer.mark_gaps(source, language, edit @in_name)
  draw_blocks(source.bytes, edit @in_name, edit @lines)

  rest = source.bytes[tail_start(source.size)..]
  @tail.grow_to(stretch_size + stretch_text_size, 0)
  @tail[..rest.size].copy_from(rest)
}

// `bits` has the edges of the gaps to begin with, and the bytes of the names afterward.
simd fn draw_blocks(source: [u8], edit bits: [u8], edit lines: [Lines]) {
  var carry = Carry {}
  whole_blocks = source.size / block_size
  for index in 0..whole_blocks {
    lines[index] = carry.draw(source.chunk(index, block_size), edit bits.chunk(index, 8))
  }

  var last = [u8(0); block_size]
  rest = source[whole_blocks * block_size..]
  last[..rest.size].copy_from(rest)
  lines[whole_blocks] = carry.draw(last, edit bits.chunk(whole_blocks, 8))
}

// What a block needs to know of those before it. `in_gap` has all of its bits set or none, and the
// other two only the lowest.
data Carry { in_gap: u64 = 0, in_word: u64 = 0, in_number: u64 = 0, line: Size = 1 }

inline fn Carry.draw(edit self, block: [u8], edit bits: [u8]) -> Lines {
  require block.size == block_size, bits.size == 8

  gaps = between_edges(bits.load_le64(0)) ^ @in_gap
  digits = masks.bitmask_x64(k => block[k] -% '0' < 10)
  others = masks.bitmask_x64(k => {
    ((block[k] | 0x20) -% 'a' < 26) | (block[k] == '_') | (block[k] >= 128)
  })

  // Adding a bit at the start of a number carries through it, and so clears it.
  words = (digits | others) & ~gaps
  number_starts = (digits & words & ~((words <<% 1) | @in_word)) | (words & @in_number)
  names = words & (words +% number_starts)
  bits.store_le64(0, names)

  lines = Lines { newlines: masks.bitmask_x64(k => block[k] == '\n'), first: @line }
  @in_gap = 0 -% (gaps >> 63)
  @in_word = words >> 63
  @in_number = (words ^ names) >> 63
  @line += lines.newlines.count_ones()
  lines
}

// Sets each bit that has an odd number of edges at or below it.
inline fn between_edges(edges: u64) -> u64 {
  var bits = edges
  for step in 0..6 { bits ^= bits <<% (1 << step) }
  bits
}

// Names are listed a stretch of the file at a time, so that the list stays in the fastest cache.
pub const stretch_size = 4096
pub const most_in_stretch = stretch_size / 2

// A place in a stretch.
pub type Offset = u16 where it <= stretch_size

const stretch_text_size = stretch_size + 64
const stretch_bits_size = stretch_size / 8 + 8

// The text and the bits run on, so that a load from any offset needs no guard.
pub type Stretch { pub readonly text: [u8], bits: [u8], before: u64, block_count: Size }
  where text.size >= stretch_text_size and bits.size >= stretch_bits_size

fn tail_start(source_size: Size) -> Size { max(source_size - 64, 0).round_down(stretch_size) }

// `source` is the text that was drawn, and `first` is a multiple of `stretch_size`.
pub inline fn NameMap.stretch(self, source: [u8], first: Size) -> Stretch {
  tail = tail_start(source.size)
  Stretch {
    text: if first < tail { source[first..] } else { @tail[first - tail..] },
    bits: @in_name[first / 8..],
    before: if first == 0 { 0 } else { u64(@in_name[first / 8 - 1] >> 7) },
    block_count: @lines.size - first / block_size,
  }
}

// Finds where the names start, and returns their count.
pub simd fn Stretch.list_starts(self, edit starts: [Offset]) -> Size {
  require starts.size == most_in_stretch

  var count = 0, before = @before
  for block in 0..min(@block_count, stretch_size / block_size) {
    names = @bits.load_le64(8 * block)
    var left = names & ~((names <<% 1) | before), at = count
    before = names >> 63
    count += left.count_ones()

    // Writing eight, whether or not there are so many, saves a branch that can't be predicted.
    loop {
      edit eight = starts[at..at + 8]
      for k in 0..8 {
        eight[k] = u16(block * block_size + masks.first_set_bit(left))
        left = masks.clear_first_set_bit(left)
      }

      if left == 0 { break }
      at += 8
    }
  }

  count
}

// One load has at least this many bits from any place on.
const reach = 56

// Returns the name's size, if that's less than `reach`, and otherwise at least `reach`.
pub inline fn Stretch.rough_size(self, start: Offset) -> Size { run_at(@bits, start) }

pub inline fn Stretch.name(self, start: Offset) -> Name {
  var run = run_at(@bits, start), size = 0
  while run >= reach {
    size += reach
    run = run_at(@bits, start + size)
  }

  Name { run_on: @text[start..], size: size + run }
}

inline fn run_at(bits: [u8], at: Size) -> Size {
  (~(bits.load_le64(at >> 3) >> (at & 7))).trailing_zeros()
}

pub inline fn NameMap.line_at(self, at: Size) -> Size {
  lines = @lines[at / block_size]
  lines.first + (lines.newlines & ((u64(1) << (at % block_size)) - 1)).count_ones()
}
