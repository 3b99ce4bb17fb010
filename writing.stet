// Adds a release's heading and link to a changelog's text.

part proofs/writing

import ./changelog_spec {
  has_unreleased_entry, is_above_headings, is_entry, is_first_section, is_heading_of,
  is_last_version, is_last_version_at, is_outside_blocks, is_section, nesting_after, nesting_at,
  unmarked,
}
import ./lines { Line, is_classified, is_unreleased_label, raw_lines_of, without_mark }
import ./version { Version, first_fault, is_lower, spelling, spelling_is_one_word }

// The line `[Unreleased]: URL/compare/OLD...HEAD`, in pieces that keep its spelling. OLD is
// `tag_prefix` and then `version`.
type Link { label: Str, url: Str, tag_prefix: Str, version: Str, trailing_space: Str }

// Lines are split at each LF, so this is all that an added line holds of its ending.
table Ending | carriage_return: Str {
  lf         | ""
  crlf       | "\r"
}

// The two lines that take the place of the Unreleased link, which is at `index`.
type NewLinks { index: Size, unreleased: Text, release: Text }

// Returns the new text. There's a line below the Unreleased heading, since a release has an entry.
pub fn add_release(lines: [Line], unreleased_index: Size, version: Version, date: Str) -> Text {
  require unreleased_index + 1 < lines.size

  // This isn't a `proved require`, since each user's release would have to prove that again.
  claim if is_well_read(lines, unreleased_index) and not date.has('\n') {
    is_only_release_added(raw_lines_of(lines), result.bytes.parts('\n'), version, date)
  }

  ending: Ending = if lines[0].raw.ends_with("\r") { :crlf } else { :lf }
  heading = "## [{version}] - {date}{ending.carriage_return}"
  new_links = spell_new_links(lines, version, ending)

  var raw_lines: List<Str> = lines.map(line => line.raw), heading_index = unreleased_index
  if new_links is some(links) {
    raw_lines[links.index] = links.unreleased
    raw_lines.insert(links.index + 1, links.release)
    if links.index < unreleased_index { heading_index += 1 }
  }

  spec kept = raw_lines
  raw_lines.insert(heading_index + 1, ending.carriage_return)
  raw_lines.insert(heading_index + 2, heading)
  proof if is_well_read(lines, unreleased_index) {
    only_release_is_added(
      raw_lines_of(lines),
      kept,
      raw_lines,
      unreleased_index,
      new_links?.index,
      version,
      date,
    )
  }

  raw_lines.join("\n")
}

// Returns none if the changelog has no Unreleased link.
fn spell_new_links(lines: [Line], version: Version, ending: Ending) -> NewLinks? {
  claim if result is some(links) { links.index < lines.size }
  claim if result is some(links) {
    raw = lines[links.index].raw
    lines[links.index].role is :text(_)
      and is_relinked(raw, links.unreleased, version, links.index == lines.size - 1)
      and links.release.bytes.starts_with("[" + spelling(version) + "]: ")
      and (raw.has('\n') or not links.unreleased.has('\n') and not links.release.has('\n'))
  }

  (index, link) = try find_link(lines)
  compare = "{link.url}/compare/{link.tag_prefix}"
  var unreleased = "{link.label}: {compare}{version}...HEAD{link.trailing_space}"
  var release = "[{version}]: {compare}{link.version}...{link.tag_prefix}{version}"

  // The last line has no ending. If that's the link, it gets one and the line after it doesn't.
  if index == lines.size - 1 {
    unreleased += ending.carriage_return
  } else {
    release += ending.carriage_return
  }

  proof spelling_is_one_word(version)
  proof link_has_version(lines[index].raw, link)
  NewLinks { index, unreleased, release }
}

fn find_link(lines: [Line]) -> (Size, Link)? {
  claim if result is some((index, link)) {
    index < lines.size and lines[index].role is :text(_) and is_spelled(lines[index].raw, link)
  }

  for index, line in lines {
    if line.role is :text(_) and read_link(line.raw) is some(link) { return (index, link) }
  }

  none
}

fn read_link(raw: Str) -> Link? {
  claim if result is some(link) { is_spelled(raw, link) }

  (label, target) = raw.cut_text(": ")
  if not is_unreleased_label(without_mark(label)) { return none }

  (url, range) = (try target).cut_last_text("/compare/")
  (tag, rest) = (try range).cut_text("...HEAD")
  trailing_space = try rest
  if not trailing_space.trim_end().is_empty() { return none }

  version = tag.trim_prefix("v")
  _ = Version.parse(version) catch _ { return none }
  Link {
    label,
    url,
    tag_prefix: if tag.starts_with("v") { "v" } else { "" },
    version,
    trailing_space,
  }
}

spec fn is_well_read(lines: [Line], unreleased_index: Int) -> Bool {
  is_classified(lines)
    and are_single_lines(raw_lines_of(lines))
    and is_first_section(raw_lines_of(lines), unreleased_index)
}

spec fn are_single_lines(raw_lines: [[u8]]) -> Bool {
  every raw in raw_lines { not raw.has('\n') }
}

spec fn is_spelled(raw: [u8], link: Link) -> Bool {
  raw
      == link.label.bytes
        + ": "
        + link.url
        + "/compare/"
        + link.tag_prefix
        + link.version
        + "...HEAD"
        + link.trailing_space
    and unmarked(link.label).equals_no_case_ascii("[Unreleased]")
    and (link.tag_prefix == "" or link.tag_prefix == "v")
    and first_fault(link.version) is none
}

// The rest says what cutting a release may do to a changelog. Its lines are split at each LF, so a
// CR is part of its line.

pub spec fn is_only_release_added(
  before: [[u8]],
  after: [[u8]],
  version: Version,
  date: [u8],
) -> Bool {
  any index in 0..after.size { is_added_under(before, after, index, version, date) }
}

// Under the first section's heading are a blank line and the release's heading. Without those two,
// the lines are what they were, but for the link.
spec fn is_added_under(
  before: [[u8]],
  after: [[u8]],
  index: Int,
  version: Version,
  date: [u8],
) -> Bool {
  if not is_first_section(after, index) or index + 3 > after.size { return false }

  kept = after[..index + 1] + after[index + 3..]
  is_heading_added(after, index, version, date)
    and (kept == before or any at in 0..before.size { is_link_moved(before, kept, at, version) })
}

spec fn is_heading_added(after: [[u8]], index: Int, version: Version, date: [u8]) -> Bool {
  0 <= index < after.size - 2
    and (after[index + 1] == "" or after[index + 1] == "\r")
    and after[index + 2] == "## [" + spelling(version) + "] - " + date + after[index + 1]
}

// One line has the new version in its link, and a link to the release follows it.
spec fn is_link_moved(before: [[u8]], after: [[u8]], index: Int, version: Version) -> Bool {
  0 <= index < before.size
    and after.size == before.size + 1
    and after[..index] == before[..index]
    and after[index + 2..] == before[index + 1..]
    and is_outside_blocks(before, index)
    and is_relinked(before[index], after[index], version, index == before.size - 1)
    and after[index + 1].starts_with("[" + spelling(version) + "]: ")
}

// If the link was the last line, it now needs an ending, which may be CRLF.
spec fn is_relinked(before: [u8], after: [u8], version: Version, was_last: Bool) -> Bool {
  any start in 0..before.size {
    any end in start..before.size {
      relinked = before[..start] + spelling(version) + before[end..]
      is_link(before, start, end) and (after == relinked or was_last and after == relinked + "\r")
    }
  }
}

// Whether the line is an Unreleased link, whose version runs from `start` to `end`.
spec fn is_link(line: [u8], start: Int, end: Int) -> Bool {
  0 <= start <= end <= line.size
    and unmarked(line[..start]).starts_with_no_case_ascii("[Unreleased]: ")
    and (line[..start].ends_with("/compare/") or line[..start].ends_with("/compare/v"))
    and first_fault(line[start..end]) is none
    and line[end..].starts_with("...HEAD")
}
