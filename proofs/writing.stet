// The proof that the lines which a release adds or changes leave the others meaning what they did.

part of writing

proof fn lines_split_apart(lines: [[u8]]) {
  require lines.size > 0, every line in lines { not line.has('\n') }
  decreases lines.size
  claim lines.join("\n").parts('\n') == lines

  spec others = lines[..lines.size - 1]
  if others.size > 0 {
    lines_split_apart(others)
    parts_join(others.join("\n"), '\n', lines[lines.size - 1])
  }
}

proof fn first_section_stays(before: [[u8]], after: [[u8]], index: Int) {
  require is_first_section(before, index), index < after.size
  require after[..index + 1] == before[..index + 1]
  claim is_first_section(after, index)

  prove every at in 0..=index { after[..at] == before[..at] and after[at] == before[at] }
}

spec fn is_plain(line: [u8]) -> Bool { not is_fence(line) and not is_section(line) }

proof fn relinked_line_is_plain(before: [u8], after: [u8], version: Version, was_last: Bool) {
  require is_relinked(before, after, version, was_last)
  claim is_plain(before) and is_plain(after)

  prove unmarked(before).starts_with("[") and unmarked(after).starts_with("[")
}

proof fn link_moves_no_section(before: [[u8]], after: [[u8]], index: Int, version: Version) {
  require is_link_moved(before, after, index, version)
  claim is_plain(before[index]) and is_plain(after[index]) and is_plain(after[index + 1])
  claim every at in 0..index {
    after[at] == before[at] and is_outside_code(after, at) == is_outside_code(before, at)
  }

  claim every at in index + 2..after.size {
    after[at] == before[at - 1] and is_outside_code(after, at) == is_outside_code(before, at - 1)
  }

  claim every first in 0..before.size {
    if is_first_section(before, first) {
      is_first_section(after, if index < first { first + 1 } else { first })
    }
  }

  relinked_line_is_plain(before[index], after[index], version, index == before.size - 1)
  prove is_plain(after[index + 1])
  prove every at in 0..index { after[..at] == before[..at] }
  prove every at in index + 2..after.size {
    is_outside_code(after, at) == is_outside_code(before, at - 1)
  } by {
    prove after[..at]
      == before[..index] + [after[index], after[index + 1]] + before[index + 1..at - 1]
    prove before[..at - 1] == before[..index] + [before[index]] + before[index + 1..at - 1]
  }
}
