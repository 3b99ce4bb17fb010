// Adds a release's heading and link to a changelog's text.

part proofs/writing

import ./changelog_spec {
  has_unreleased_entry, is_above_headings, is_entry, is_first_section, is_heading_of,
  is_last_version, is_last_version_at, is_outside_blocks, is_section, nesting_after, nesting_at,
  unmarked,
}
import ./lines { Line, is_classified, is_unreleased_label, raw_lines_of, without_mark }
import ./version { Version, first_fault, is_lower, spelling, spelling_is_one_word }

// The line `[Unreleased]: URL/compare/OLD...HEAD`, in pieces that keep its spelling. OLD is
// `tag_prefix` and then `version`.
type Link { label: Str, url: Str, tag_prefix: Str, version: Str, trailing_space: Str }

// Returns the new text.
pub fn add_release(lines: [Line], unreleased_index: Size, version: Version, date: Str) -> Text {
  require unreleased_index < lines.size

  // These aren't `proved require`s, since each user's release would have to prove those again.
  spec before = raw_lines_of(lines)
  spec is_well_read = unreleased_index + 1 < lines.size
    and is_first_section(before, unreleased_index)
    and (every raw in before { not raw.has('\n') })
    and is_classified(lines)

  claim if is_well_read and not date.has('\n') {
    is_only_release_added(before, result.bytes.parts('\n'), version, date)
  }

  proof spelling_is_one_word(version)
  var output: List<Text> = lines.map(line => copy line.raw), heading_index = unreleased_index
  carriage_return = if lines[0].raw.ends_with("\r") { "\r" } else { "" }

  if find_link(lines) is some((index, link)) {
    compare = "{link.url}/compare/{link.tag_prefix}"
    output[index] = "{link.label}: {compare}{version}...HEAD{link.trailing_space}"
    release_link = "[{version}]: {compare}{link.version}...{link.tag_prefix}{version}"
    insert_after(edit output, index, release_link, carriage_return)
    if index < unreleased_index { heading_index += 1 }

    spec start = link.label.size + ": ".size + compare.size
    prove is_link(before[index], start, start + link.version.size)
    proof if is_well_read { link_moves_no_section(before, output, index, version) }
  }

  spec kept = output
  prove if is_well_read {
    is_first_section(kept, heading_index) and heading_index + 1 < kept.size
  }

  prove if is_well_read {
    every line in kept { not line.has('\n') }
  }

  insert_after(edit output, heading_index, "", carriage_return)
  insert_after(edit output, heading_index + 1, "## [{version}] - {date}", carriage_return)
  prove if is_well_read {
    output[..heading_index + 1] + output[heading_index + 3..] == kept
  }

  prove if is_well_read { is_added_under(before, output, heading_index, version, date) }

  output.join("\n")
}

// The last line has no ending. If a line is added after it, it gets one and the new line doesn't.
fn insert_after(edit lines: List<Text>, index: Size, line: Str, carriage_return: Str) {
  require index < lines.size
  claim lines.size == old lines.size + 1

  if index == lines.size - 1 {
    lines[index] += carriage_return
    lines.push(line)
  } else {
    lines.insert(index + 1, line + carriage_return)
  }
}

fn find_link(lines: [Line]) -> (Size, Link)? {
  claim if result is some((index, link)) {
    index < lines.size and lines[index].role is :text(_) and is_spelled(lines[index].raw, link)
  }

  for index, line in lines {
    if line.role is :text(_) and read_link(line.raw) is some(link) { return (index, link) }
  }

  none
}

fn read_link(line: Str) -> Link? {
  claim if result is some(link) { is_spelled(line, link) }

  (label, target) = line.cut_text(": ")
  if not is_unreleased_label(without_mark(label)) { return none }

  (url, range) = (try target).cut_last_text("/compare/")
  (tag, rest) = (try range).cut_text("...HEAD")
  trailing_space = try rest
  if not trailing_space.trim_end().is_empty() { return none }

  version = tag.trim_prefix("v")
  _ = Version.parse(version) catch _ { return none }
  Link {
    label,
    url,
    tag_prefix: if tag.starts_with("v") { "v" } else { "" },
    version,
    trailing_space,
  }
}

spec fn is_spelled(line: [u8], link: Link) -> Bool {
  line
      == link.label.bytes
        + ": "
        + link.url
        + "/compare/"
        + link.tag_prefix
        + link.version
        + "...HEAD"
        + link.trailing_space
    and unmarked(link.label).equals_no_case_ascii("[Unreleased]")
    and (link.tag_prefix == "" or link.tag_prefix == "v")
    and first_fault(link.version) is none
}

// The rest says what cutting a release may do to a changelog. Its lines are split at each LF, so a
// CR is part of its line.

pub spec fn is_only_release_added(
  before: [[u8]],
  after: [[u8]],
  version: Version,
  date: [u8],
) -> Bool {
  any index in 0..after.size { is_added_under(before, after, index, version, date) }
}

// Under the first section's heading are a blank line and the release's heading. Without those two,
// the lines are what they were, but for the link.
pub spec fn is_added_under(
  before: [[u8]],
  after: [[u8]],
  index: Int,
  version: Version,
  date: [u8],
) -> Bool {
  if not is_first_section(after, index) or index + 3 > after.size { return false }

  kept = after[..index + 1] + after[index + 3..]
  (after[index + 1] == "" or after[index + 1] == "\r")
    and after[index + 2] == "## [" + spelling(version) + "] - " + date + after[index + 1]
    and (kept == before or any at in 0..before.size { is_link_moved(before, kept, at, version) })
}

// One line has the new version in its link, and a link to the release follows it.
pub spec fn is_link_moved(before: [[u8]], after: [[u8]], index: Int, version: Version) -> Bool {
  0 <= index < before.size
    and after.size == before.size + 1
    and after[..index] == before[..index]
    and after[index + 2..] == before[index + 1..]
    and is_outside_blocks(before, index)
    and is_relinked(before[index], after[index], version, index == before.size - 1)
    and after[index + 1].starts_with("[" + spelling(version) + "]: ")
}

// If the link was the last line, it now needs an ending, which may be CRLF.
spec fn is_relinked(before: [u8], after: [u8], version: Version, was_last: Bool) -> Bool {
  any start in 0..before.size {
    any end in start..before.size {
      relinked = before[..start] + spelling(version) + before[end..]
      is_link(before, start, end) and (after == relinked or was_last and after == relinked + "\r")
    }
  }
}

// Whether the line is an Unreleased link, whose version runs from `start` to `end`.
spec fn is_link(line: [u8], start: Int, end: Int) -> Bool {
  0 <= start <= end <= line.size
    and unmarked(line[..start]).starts_with_no_case_ascii("[Unreleased]: ")
    and (line[..start].ends_with("/compare/") or line[..start].ends_with("/compare/v"))
    and first_fault(line[start..end]) is none
    and line[end..].starts_with("...HEAD")
}
