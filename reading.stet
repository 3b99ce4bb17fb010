// Finds the last version in a changelog, and the entries that count toward the next one.

part proofs/reading

import ./changelog_spec {
  has_unreleased_entry, is_above_headings, is_first_section, is_in_section_that_counts,
  is_last_version, warns_in_section_that_counts,
}
import ./entries { Entry, Kind }
import ./lines { Line, is_classified, is_marked_breaking, raw_lines_of }
import ./version { Version, is_lower, lower_is_below_the_rest, not_above_is_below }

// The number in a case is that of the line at fault, counting from 1.
pub type InvalidChangelog =
  | bad_date
  | no_section
  | unclosed_code_block(Int)
  | unclosed_comment(Int)
  | bad_heading(Int)
  | unknown_group(Int)
  | entry_outside_group(Int)
  | group_without_entry(Int)
  | unmarked_breaking(Int)

InvalidChangelog is Shown {
  fn text(self) -> Text {
    match self {
      :bad_date => "the date must be a real one, written as YYYY-MM-DD"
      :no_section => "a changelog needs a section that starts with the line ## [Unreleased]"
      :unclosed_code_block(line) =>
        "line {line}: a code block must be closed by an unindented line of just backticks or just "
          + "tildes, whichever opened it, and at least as many"
      :unclosed_comment(line) => "line {line}: a comment must be closed by -->"
      :bad_heading(line) =>
        "line {line}: the first section's heading must be ## [Unreleased], and each other must be "
          + "a version, as in ## [1.4.2], alone or followed by a space, with no indent and one space "
          + "after its two hashes"
      :unknown_group(line) =>
        "line {line}: a group must be Breaking, Removed, Added, Changed, Deprecated, Fixed, "
          + "Security or Internal, as in ### Fixed, with no indent and one space after its three hashes"
      :entry_outside_group(line) => "line {line}: an entry must be in a group, such as ### Fixed"
      :group_without_entry(line) =>
        "line {line}: a group with text needs an entry, which is an unindented line that begins "
          + "with -, * or +, a space and a summary"
      :unmarked_breaking(line) =>
        "line {line}: this warns of a breaking change, but no entry is breaking, so add one that "
          + "begins with BREAKING or is under ### Breaking, or else reword this line"
    }
  }
}

// `line_numbers` has the line of each of the `entries`, counting from 1.
pub data Changes { entries: List<Entry>, line_numbers: List<Int> }
  where entries.size == line_numbers.size

pub data Outline {
  unreleased_index: Size,
  has_unreleased_entries: Bool,
  last: Version,
  last_stable: Version?,
  changes: Changes,
}

// A section's body is the lines below its heading, up to the next section's.
type Section { heading_index: Size, body: [Line] }

pub fn read_outline(lines: [Line]) -> Outline fails InvalidChangelog {
  claim if succeeds {
    result.unreleased_index == lines.find_where(line => line.role is :section(_))
  }

  claim if succeeds and result.changes.entries.size > 0 { result.unreleased_index + 1 < lines.size }
  claim if succeeds { is_below_no_heading(result.last, lines) }
  claim if succeeds { is_last_stable(result.last_stable, lines) }
  claim if succeeds {
    result.has_unreleased_entries == is_entry_in_section(lines, result.unreleased_index)
  }

  claim if succeeds and has_warning(lines, result.last_stable) {
    any entry in result.changes.entries { entry.kind == :breaking }
  }

  // Without an unreleased entry, only a pre-release can have entries that count.
  claim if succeeds and result.changes.entries.size > 0 and not result.has_unreleased_entries {
    result.last.pre_release.size > 0 and is_in_heading(result.last, lines)
  }

  unreleased_index = lines.find_where(line => line.role is :section(_)) else fail :no_section
  check_blocks(lines)

  last = greatest_version(lines) else Version { major: 0, minor: 0, patch: 0 }
  check_headings(lines, unreleased_index, last)
  last_stable = greatest_stable_version(lines)

  Outline {
    unreleased_index,
    has_unreleased_entries: section_has_entry(lines, unreleased_index),
    last,
    last_stable,
    changes: read_changes(lines, last_stable),
  }
}

fn check_blocks(lines: [Line]) fails InvalidChangelog {
  index = lines.find_last_where(line => line.role is :opening(_) | :closing) else return
  if lines[index].role is :opening(block) {
    match block {
      :code(_, _) => fail :unclosed_code_block(index + 1)
      :comment => fail :unclosed_comment(index + 1)
    }
  }
}

fn check_headings(lines: [Line], first_index: Size, last: Version) fails InvalidChangelog {
  claim if succeeds {
    every index, line in lines {
      if index != first_index and line.role is :section(heading) { heading is :release(_) }
    }
  }

  for index, line in lines {
    fits = if line.role is :section(heading) {
      if index == first_index { heading is :unreleased } else { heading is :release(_) }
    } else {
      // If such a version were passed over, it could be released again.
      not (line.role.misspelled_version() is some(version) and last.precedes(version))
    }

    if not fits { fail :bad_heading(index + 1) }
  }
}

fn greatest_version(lines: [Line]) -> Version? {
  claim if result is some(found) {
    is_in_heading(found, lines) and is_below_no_heading(found, lines)
  } else {
    every line in lines { line.role is not :section(:release(_)) }
  }

  var greatest: Version? = none
  for line in lines {
    if line.role is :section(:release(version)) { keep_greater(edit greatest, version) }
  }

  greatest
}

fn greatest_stable_version(lines: [Line]) -> Version? {
  claim is_last_stable(result, lines)

  var greatest: Version? = none
  for line in lines {
    if line.role is :section(:release(version)) and not version.is_pre_release() {
      keep_greater(edit greatest, version)
    }
  }

  greatest
}

fn keep_greater(edit greatest: Version?, version: Version) {
  if greatest is some(earlier) and not earlier.precedes(version) { return }
  proof if greatest is some(earlier) { lower_is_below_the_rest(earlier, version) }
  greatest = version
}

// Returns the entries of the sections that count.
fn read_changes(lines: [Line], last_stable: Version?) -> Changes fails InvalidChangelog {
  claim if succeeds and result.entries.size > 0 {
    any index in 0..lines.size {
      counts(lines[index], last_stable) and is_entry_in_section(lines, index)
    }
  }

  claim if succeeds and has_warning(lines, last_stable) {
    any entry in result.entries { entry.kind == :breaking }
  }

  sections = sections_that_count(lines, last_stable)
  var changes = Changes { entries: [], line_numbers: [] }
  for section in sections { add_entries(edit changes, section) }

  has_breaking_entry = changes.entries.any(entry => entry.kind == :breaking)
  if not has_breaking_entry and first_warning(sections) is some(line_number) {
    fail :unmarked_breaking(line_number)
  }

  changes
}

// Unreleased counts, and so does each pre-release that's above every stable version.
fn sections_that_count(lines: [Line], last_stable: Version?) -> List<Section> {
  claim every section in result {
    is_section_of(section, lines) and counts(lines[section.heading_index], last_stable)
  }

  claim every index, line in lines {
    if counts(line, last_stable) {
      any section in result { section.heading_index == index }
    }
  }

  var sections = List<Section>()
  for index, line in lines {
    :section(heading) = line.role else continue
    is_released =
      heading is :release(version) and last_stable is some(stable) and not stable.precedes(version)
    if not is_released { sections.push(section_at(lines, index)) }
  }

  sections
}

fn section_at(lines: [Line], heading_index: Size) -> Section {
  require heading_index < lines.size
  claim result.heading_index == heading_index and is_section_of(result, lines)

  below = lines[heading_index + 1..]
  size = below.find_where(line => line.role is :section(_)) else below.size
  Section { heading_index, body: below[..size] }
}

// Lines are numbered from 1, and the body begins one below the heading.
fn Section.line_number(self, body_index: Size) -> Int { @heading_index + body_index + 2 }

fn add_entries(edit changes: Changes, section: Section) fails InvalidChangelog {
  claim if changes.entries.size > old changes.entries.size {
    any line in section.body { line.role is :entry(_) }
  }

  var group_kind: Kind? = none
  for index, line in section.body {
    line_number = section.line_number(index)
    match line.role {
      :group(kind) => {
        group_kind = kind else fail :unknown_group(line_number)

        // A change that's described without a bullet would be left out of the version.
        if group_has_only_text(section.body[index + 1..]) { fail :group_without_entry(line_number) }
      }
      :entry(summary) => {
        kind = group_kind else fail :entry_outside_group(line_number)
        changes.add(summary, kind, line_number)
      }
      :text(_) if line.role.is_misspelled_group() => fail :unknown_group(line_number)
      else => {}
    }
  }
}

fn Changes.add(edit self, summary: Str, group_kind: Kind, line_number: Int) {
  @entries.push(Entry {
    kind: if is_marked_breaking(summary) { :breaking } else { group_kind },
    summary,
  })

  @line_numbers.push(line_number)
}

// Returns the number of the first line that warns.
fn first_warning(sections: [Section]) -> Int? {
  claim if result is none {
    every section in sections {
      every line in section.body { not line.role.warns() }
    }
  }

  for section in sections {
    if section.body.find_where(line => line.role.warns()) is some(index) {
      return section.line_number(index)
    }
  }

  none
}

fn section_has_entry(lines: [Line], heading_index: Size) -> Bool {
  require heading_index < lines.size
  claim result == is_entry_in_section(lines, heading_index)

  lines[heading_index + 1..].first_where(line => line.role is :section(_) | :entry(_))?.role
    is some(:entry(_))
}

fn group_has_only_text(below_heading: [Line]) -> Bool {
  var has_text = false
  for line in below_heading {
    match line.role {
      :section(_) | :group(_) => break
      :entry(_) => return false
      :opening(_) | :enclosed | :closing | :text(_) => has_text = true
      :blank => {}
    }
  }

  has_text
}

// The claims above use the definitions below, which are kept apart from the code on purpose.

spec fn is_section_of(section: Section, lines: [Line]) -> Bool {
  end = section.heading_index + 1 + section.body.size
  is_under(lines, end, section.heading_index)
    and section.body == lines[section.heading_index + 1..end]
    and (end == lines.size or lines[end].role is :section(_))
}

spec fn is_in_heading(version: Version, lines: [Line]) -> Bool {
  any line in lines { line.role == :section(:release(version)) }
}

spec fn is_below_no_heading(version: Version, lines: [Line]) -> Bool {
  every line in lines {
    if line.role is :section(:release(other)) { not is_lower(version, other) }
  }
}

spec fn is_last_stable(last_stable: Version?, lines: [Line]) -> Bool {
  (if last_stable is some(stable) {
    stable.pre_release.size == 0 and is_in_heading(stable, lines)
  })
    and every line in lines {
      if line.role is :section(:release(version)) and version.pre_release.size == 0 {
        last_stable is some(stable) and not is_lower(stable, version)
      }
    }
}

spec fn has_warning(lines: [Line], last_stable: Version?) -> Bool {
  any index, line in lines {
    is_under_heading_that_counts(lines, index, last_stable) and line.role.warns()
  }
}

spec fn is_under_heading_that_counts(lines: [Line], index: Int, last_stable: Version?) -> Bool {
  any above in 0..index {
    is_under(lines, index, above) and counts(lines[above], last_stable)
  }
}

// Whether no other section starts between the heading and this line.
spec fn is_under(lines: [Line], index: Int, heading_index: Int) -> Bool {
  0 <= heading_index < index <= lines.size
    and every between in heading_index + 1..index { lines[between].role is not :section(_) }
}

spec fn counts(line: Line, last_stable: Version?) -> Bool {
  line.role is :section(heading)
    and if heading is :release(version) and last_stable is some(stable) {
      is_lower(stable, version)
    }
}

spec fn is_entry_in_section(lines: [Line], heading_index: Int) -> Bool {
  any index, line in lines {
    line.role is :entry(_) and is_under(lines, index, heading_index)
  }
}
