// Why a line that's printed is read back the same, and none of the user's is lost.
part of dictionary_file

spec fn is_whole_lines(file: [u8]) -> Bool { file.size == 0 or file[file.size - 1] == '\n' }

spec fn ending_for(line: [u8]) -> [u8] {
  if line.last() == '\r' { ['\r', '\n'] } else { ['\n'] }
}

proof fn one_more_line(file: [u8], line: [u8]) {
  require is_whole_lines(file), not line.has('\n')
  claim (file + line + ending_for(line)).line_list() == file.line_list() + [line]
  decreases file.size

  longer = file + line + ending_for(line)
  if file.size > 0 {
    end = file.find_or_end('\n')
    prove longer.find_or_end('\n') == end
    one_more_line(file[end + 1..], line)
  }
}

proof fn first_line_has_the_mark(file: [u8]) {
  claim if file.size > 3 and without_byte_order_mark(file) != file {
    all = file.line_list()
    all.size > 0
      and all[0].size >= 3
      and all[0][..3] == file[..3]
      and lines_of(file) == [all[0][3..]] + all[1..]
  }
}

proof fn other_lines_are_own(lines: [List<u8>]) {
  claim every line in lines {
    own_among(lines).has(line) or line == "# soundalike".bytes or line.ends_with("\t1\t2")
  }

  decreases lines.size

  if lines.size > 0 { other_lines_are_own(lines[..lines.size - 1]) }
}
