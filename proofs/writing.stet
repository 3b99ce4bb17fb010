// The proof that the lines which a release adds or changes leave the others meaning what they did,
// and so that the new text reads back.

part of writing

spec fn is_plain(line: [u8]) -> Bool { not is_fence(line) and not is_section(line) }

proof fn relinked_line_is_plain(before: [u8], after: [u8], version: Version, was_last: Bool) {
  require is_relinked(before, after, version, was_last)
  claim is_plain(before) and is_plain(after)

  prove unmarked(before).starts_with("[") and unmarked(after).starts_with("[")
}

proof fn link_moves_no_section(before: [[u8]], after: [[u8]], index: Int, version: Version) {
  require is_link_moved(before, after, index, version)
  claim is_plain(before[index]) and is_plain(after[index]) and is_plain(after[index + 1])
  claim every at in 0..index {
    after[at] == before[at] and is_outside_code(after, at) == is_outside_code(before, at)
  }

  claim every at in index + 2..after.size {
    after[at] == before[at - 1] and is_outside_code(after, at) == is_outside_code(before, at - 1)
  }

  claim every first in 0..before.size {
    if is_first_section(before, first) {
      is_first_section(after, if index < first { first + 1 } else { first })
    }
  }

  relinked_line_is_plain(before[index], after[index], version, index == before.size - 1)
  prove is_plain(after[index + 1])
  prove every at in index + 2..after.size {
    is_outside_code(after, at) == is_outside_code(before, at - 1)
  }
}

pub proof fn release_reads_back(before: [[u8]], after: [[u8]], version: Version, date: [u8]) {
  require is_only_release_added(before, after, version, date), is_above_headings(before, version)
  claim is_last_version(after, version) and not has_unreleased_entry(after)

  prove every index in 0..after.size {
    if is_added_under(before, after, index, version, date) {
      is_last_version_at(after, index + 2, version) and not has_unreleased_entry(after)
    }
  } by {
    added_section_reads_back(before, after, index, version, date)
  }
}

proof fn added_section_reads_back(
  before: [[u8]],
  after: [[u8]],
  index: Int,
  version: Version,
  date: [u8],
) {
  require is_added_under(before, after, index, version, date), is_above_headings(before, version)
  claim is_last_version_at(after, index + 2, version)
  claim not has_unreleased_entry(after)

  spec kept = after[..index + 1] + after[index + 3..]
  prove every at in 0..before.size {
    if is_link_moved(before, kept, at, version) { is_above_headings(kept, version) }
  } by {
    link_moves_no_section(before, kept, at, version)
  }

  prove is_above_headings(kept, version)

  added_heading_is_read(after[index + 2], version, date + after[index + 1])
  prove after[..index + 2] == after[..index] + [after[index], after[index + 1]]
  prove is_outside_code(after, index + 2)
  prove every at in 0..=index { after[..at] == kept[..at] and after[at] == kept[at] }
  prove every at in index + 3..after.size {
    after[at] == kept[at - 2] and is_outside_code(after, at) == is_outside_code(kept, at - 2)
  }
}

proof fn added_heading_is_read(line: [u8], version: Version, rest: [u8]) {
  require line == "## [" + spelling(version) + "] - " + rest
  claim is_heading_of(line, version) and not is_fence(line) and not is_entry(line)

  spec label = ['['] + spelling(version) + [']']
  spelling_is_one_word(version)
  prove unmarked(line) == line and line[label.size + 4] == '-'
}
