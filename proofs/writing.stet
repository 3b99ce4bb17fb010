// The proof that the lines which a release adds or changes leave the others meaning what they did,
// and so that the new text reads back.

part of writing

spec fn opens_no_block(line: [u8]) -> Bool { nesting_after(:outside, line) is :outside }

spec fn is_plain(line: [u8]) -> Bool { opens_no_block(line) and not is_section(line) }

// Two texts that are in the same block stay so, for as long as their lines are the same.
proof fn same_lines_nest_alike(a: [[u8]], a_start: Int, b: [[u8]], b_start: Int, size: Int) {
  require 0 <= size, 0 <= a_start <= a.size - size, 0 <= b_start <= b.size - size
  require nesting_at(a, a_start) == nesting_at(b, b_start)
  require every at in b_start..b_start + size { b[at] == a[at - b_start + a_start] }
  decreases size
  claim every at in b_start..=b_start + size {
    nesting_at(b, at) == nesting_at(a, at - b_start + a_start)
  }

  if size > 0 { same_lines_nest_alike(a, a_start, b, b_start, size - 1) }
}

proof fn link_has_version(raw: [u8], link: Link) {
  spec start = (link.label.bytes + ": " + link.url + "/compare/" + link.tag_prefix).size
  claim if is_spelled(raw, link) { is_link(raw, start, start + link.version.size) }
}

proof fn relinked_line_is_plain(before: [u8], after: [u8], version: Version, was_last: Bool) {
  require is_relinked(before, after, version, was_last)
  claim is_plain(before) and is_plain(after)

  prove unmarked(before).starts_with("[") and unmarked(after).starts_with("[")
}

proof fn link_moves_no_section(before: [[u8]], after: [[u8]], index: Int, version: Version) {
  require is_link_moved(before, after, index, version)
  claim is_plain(before[index]) and is_plain(after[index]) and is_plain(after[index + 1])
  claim every at in 0..index {
    after[at] == before[at] and is_outside_blocks(after, at) == is_outside_blocks(before, at)
  }

  claim every at in index + 2..after.size {
    after[at] == before[at - 1]
      and is_outside_blocks(after, at) == is_outside_blocks(before, at - 1)
  }

  claim every first in 0..before.size {
    if is_first_section(before, first) {
      is_first_section(after, if index < first { first + 1 } else { first })
    }
  }

  relinked_line_is_plain(before[index], after[index], version, index == before.size - 1)

  // The lines above the link are the same, and so are those below it.
  same_lines_nest_alike(before, 0, after, 0, index)
  same_lines_nest_alike(before, index + 1, after, index + 2, before.size - index - 1)
}

// `kept` is the lines once any link has been moved, and `after` has the release's heading too.
proof fn only_release_is_added(
  before: [[u8]],
  kept: [[u8]],
  after: [[u8]],
  unreleased_index: Int,
  link_index: Size?,
  version: Version,
  date: [u8],
) {
  spec index = unreleased_index
    + if link_index is some(at) and at < unreleased_index { 1 } else { 0 }

  require is_first_section(before, unreleased_index)
  require if link_index is some(at) {
    is_link_moved(before, kept, at, version)
  } else {
    kept == before
  }

  require is_heading_added(after, index, version, date),
    after[..index + 1] + after[index + 3..] == kept

  claim is_only_release_added(before, after, version, date)
  claim if are_single_lines(kept) and not date.has('\n') { are_single_lines(after) }

  if link_index is some(at) { link_moves_no_section(before, kept, at, version) }
  same_lines_nest_alike(kept, 0, after, 0, index + 1)
  prove is_added_under(before, after, index, version, date)
  spelling_is_one_word(version)
}

pub proof fn release_reads_back(before: [[u8]], after: [[u8]], version: Version, date: [u8]) {
  require is_only_release_added(before, after, version, date), is_above_headings(before, version)
  claim is_last_version(after, version) and not has_unreleased_entry(after)

  prove every index in 0..after.size {
    if is_added_under(before, after, index, version, date) {
      is_last_version_at(after, index + 2, version) and not has_unreleased_entry(after)
    }
  } by {
    added_section_reads_back(before, after, index, version, date)
  }
}

proof fn added_section_reads_back(
  before: [[u8]],
  after: [[u8]],
  index: Int,
  version: Version,
  date: [u8],
) {
  require is_added_under(before, after, index, version, date), is_above_headings(before, version)
  claim is_last_version_at(after, index + 2, version)
  claim not has_unreleased_entry(after)

  spec kept = after[..index + 1] + after[index + 3..]
  prove every at in 0..before.size {
    if is_link_moved(before, kept, at, version) { is_above_headings(kept, version) }
  } by {
    link_moves_no_section(before, kept, at, version)
  }

  prove is_above_headings(kept, version)

  added_heading_is_read(after[index + 2], version, date + after[index + 1])
  prove opens_no_block(after[index]) and opens_no_block(after[index + 1])
  prove is_outside_blocks(after, index + 2)
  same_lines_nest_alike(kept, 0, after, 0, index + 1)
  same_lines_nest_alike(kept, index + 1, after, index + 3, kept.size - index - 1)
}

proof fn added_heading_is_read(line: [u8], version: Version, rest: [u8]) {
  require line == "## [" + spelling(version) + "] - " + rest
  claim is_heading_of(line, version) and opens_no_block(line) and not is_entry(line)

  spec label = ['['] + spelling(version) + [']']
  spelling_is_one_word(version)
  prove unmarked(line) == line and line[label.size + 4] == '-'
}
