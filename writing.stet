// Adds a release's heading and link to a changelog's text.

part proofs/writing

import ./changelog_spec {
  has_unreleased_entry, is_above_headings, is_entry, is_first_section, is_heading_of,
  is_last_version, is_last_version_at, is_outside_blocks, is_section, nesting_after, nesting_at,
  unmarked,
}
import ./lines { Line, is_classified, is_unreleased_label, raw_lines_of, without_mark }
import ./version { Version, first_fault, is_lower, spelling, spelling_is_one_word }

// The line `[Unreleased]: URL/compare/OLD...HEAD`, in pieces that keep its spelling. OLD is
// `tag_prefix` and then `version`.
type Link { label: Str, url: Str, tag_prefix: Str, version: Str, trailing_space: Str }

// Lines are split at each LF, so this is all that an added line holds of its ending.
table Ending | carriage_return: Str {
  lf         | ""
  crlf       | "\r"
}

// Returns the new text.
pub fn add_release(lines: [Line], unreleased_index: Size, version: Version, date: Str) -> Text {
  require unreleased_index < lines.size

  // This isn't a `proved require`, since each user's release would have to prove that again.
  claim if is_well_read(lines, unreleased_index) and not date.has('\n') {
    is_only_release_added(raw_lines_of(lines), result.bytes.parts('\n'), version, date)
  }

  ending: Ending = if lines[0].raw.ends_with("\r") { :crlf } else { :lf }
  var raw_lines: List<Text> = lines.map(line => copy line.raw), heading_index = unreleased_index
  if find_link(lines) is some((index, link)) {
    move_link(edit raw_lines, index, link, version, ending)
    if index < unreleased_index { heading_index += 1 }
    proof if is_classified(lines) {
      link_moves_no_section(raw_lines_of(lines), raw_lines, index, version)
    }
  }

  add_heading(edit raw_lines, heading_index, version, date, ending)
  raw_lines.join("\n")
}

// Puts the new version in the link on this line, and adds the release's own link after it.
fn move_link(
  edit raw_lines: List<Text>,
  index: Size,
  link: Link,
  version: Version,
  ending: Ending,
) {
  require index < raw_lines.size

  spec unmoved = (old raw_lines)[index]

  claim raw_lines.size == old raw_lines.size + 1
  claim if is_spelled(unmoved, link) and is_outside_blocks(old raw_lines, index) {
    is_link_moved(old raw_lines, raw_lines, index, version)
  }

  claim if is_spelled(unmoved, link) and are_single_lines(old raw_lines) {
    are_single_lines(raw_lines)
  }

  compare = "{link.url}/compare/{link.tag_prefix}"
  raw_lines[index] = "{link.label}: {compare}{version}...HEAD{link.trailing_space}"
  release_link = "[{version}]: {compare}{link.version}...{link.tag_prefix}{version}"
  insert_after(edit raw_lines, index, release_link, ending)

  proof spelling_is_one_word(version)
  proof link_has_version(unmoved, link)
}

// Adds a blank line and the release's heading under the line with this index.
fn add_heading(
  edit raw_lines: List<Text>,
  index: Size,
  version: Version,
  date: Str,
  ending: Ending,
) {
  require index < raw_lines.size
  claim if is_first_section(old raw_lines, index) and index + 1 < old raw_lines.size {
    is_first_section(raw_lines, index)
      and is_heading_added(raw_lines, index, version, date)
      and raw_lines[..index + 1] + raw_lines[index + 3..] == old raw_lines
  }

  claim if are_single_lines(old raw_lines) and not date.has('\n') { are_single_lines(raw_lines) }

  insert_after(edit raw_lines, index, "", ending)
  insert_after(edit raw_lines, index + 1, "## [{version}] - {date}", ending)
  proof spelling_is_one_word(version)
}

// The last line has no ending. If a line is added after it, it gets one and the new line doesn't.
fn insert_after(edit raw_lines: List<Text>, index: Size, added: Str, ending: Ending) {
  require index < raw_lines.size
  claim raw_lines.size == old raw_lines.size + 1

  if index == raw_lines.size - 1 {
    raw_lines[index] += ending.carriage_return
    raw_lines.push(added)
  } else {
    raw_lines.insert(index + 1, added + ending.carriage_return)
  }
}

fn find_link(lines: [Line]) -> (Size, Link)? {
  claim if result is some((index, link)) {
    index < lines.size and lines[index].role is :text(_) and is_spelled(lines[index].raw, link)
  }

  for index, line in lines {
    if line.role is :text(_) and read_link(line.raw) is some(link) { return (index, link) }
  }

  none
}

fn read_link(raw: Str) -> Link? {
  claim if result is some(link) { is_spelled(raw, link) }

  (label, target) = raw.cut_text(": ")
  if not is_unreleased_label(without_mark(label)) { return none }

  (url, range) = (try target).cut_last_text("/compare/")
  (tag, rest) = (try range).cut_text("...HEAD")
  trailing_space = try rest
  if not trailing_space.trim_end().is_empty() { return none }

  version = tag.trim_prefix("v")
  _ = Version.parse(version) catch _ { return none }
  Link {
    label,
    url,
    tag_prefix: if tag.starts_with("v") { "v" } else { "" },
    version,
    trailing_space,
  }
}

// The first section's heading is at this index, and isn't the last line.
spec fn is_well_read(lines: [Line], unreleased_index: Int) -> Bool {
  is_classified(lines)
    and are_single_lines(raw_lines_of(lines))
    and is_first_section(raw_lines_of(lines), unreleased_index)
    and unreleased_index + 1 < lines.size
}

spec fn are_single_lines(raw_lines: [[u8]]) -> Bool {
  every raw in raw_lines { not raw.has('\n') }
}

spec fn is_spelled(raw: [u8], link: Link) -> Bool {
  raw
      == link.label.bytes
        + ": "
        + link.url
        + "/compare/"
        + link.tag_prefix
        + link.version
        + "...HEAD"
        + link.trailing_space
    and unmarked(link.label).equals_no_case_ascii("[Unreleased]")
    and (link.tag_prefix == "" or link.tag_prefix == "v")
    and first_fault(link.version) is none
}

// The rest says what cutting a release may do to a changelog. Its lines are split at each LF, so a
// CR is part of its line.

pub spec fn is_only_release_added(
  before: [[u8]],
  after: [[u8]],
  version: Version,
  date: [u8],
) -> Bool {
  any index in 0..after.size { is_added_under(before, after, index, version, date) }
}

// Under the first section's heading are a blank line and the release's heading. Without those two,
// the lines are what they were, but for the link.
spec fn is_added_under(
  before: [[u8]],
  after: [[u8]],
  index: Int,
  version: Version,
  date: [u8],
) -> Bool {
  if not is_first_section(after, index) or index + 3 > after.size { return false }

  kept = after[..index + 1] + after[index + 3..]
  is_heading_added(after, index, version, date)
    and (kept == before or any at in 0..before.size { is_link_moved(before, kept, at, version) })
}

spec fn is_heading_added(after: [[u8]], index: Int, version: Version, date: [u8]) -> Bool {
  0 <= index < after.size - 2
    and (after[index + 1] == "" or after[index + 1] == "\r")
    and after[index + 2] == "## [" + spelling(version) + "] - " + date + after[index + 1]
}

// One line has the new version in its link, and a link to the release follows it.
spec fn is_link_moved(before: [[u8]], after: [[u8]], index: Int, version: Version) -> Bool {
  0 <= index < before.size
    and after.size == before.size + 1
    and after[..index] == before[..index]
    and after[index + 2..] == before[index + 1..]
    and is_outside_blocks(before, index)
    and is_relinked(before[index], after[index], version, index == before.size - 1)
    and after[index + 1].starts_with("[" + spelling(version) + "]: ")
}

// If the link was the last line, it now needs an ending, which may be CRLF.
spec fn is_relinked(before: [u8], after: [u8], version: Version, was_last: Bool) -> Bool {
  any start in 0..before.size {
    any end in start..before.size {
      relinked = before[..start] + spelling(version) + before[end..]
      is_link(before, start, end) and (after == relinked or was_last and after == relinked + "\r")
    }
  }
}

// Whether the line is an Unreleased link, whose version runs from `start` to `end`.
spec fn is_link(line: [u8], start: Int, end: Int) -> Bool {
  0 <= start <= end <= line.size
    and unmarked(line[..start]).starts_with_no_case_ascii("[Unreleased]: ")
    and (line[..start].ends_with("/compare/") or line[..start].ends_with("/compare/v"))
    and first_fault(line[start..end]) is none
    and line[end..].starts_with("...HEAD")
}
