// The proof that the code finds in a changelog's lines what the claims find in its text.

part of reading

pub proof fn unreleased_is_read(lines: [Line], unreleased_index: Size) {
  spec raw_lines = raw_lines_of(lines)

  require is_classified(lines)
  require unreleased_index == lines.find_where(line => line.role is :section(_))

  claim is_first_section(raw_lines, unreleased_index)
  claim if is_entry_in_section(lines, unreleased_index) { has_unreleased_entry(raw_lines) }
}

// What's above the code's last version is above every heading, and the claims find no other last
// version.
pub proof fn last_version_is_read(lines: [Line], last: Version, next: Version) {
  spec raw_lines = raw_lines_of(lines)

  require is_classified(lines), is_below_no_heading(last, lines), is_lower(last, next)

  claim is_above_headings(raw_lines, next)
  claim every version: Version {
    if is_in_heading(last, lines) and is_last_version(raw_lines, version) { version == last }
  }

  prove every other: Version {
    if not is_lower(last, other) { is_lower(other, next) }
  } by {
    not_above_is_below(other, last, next)
  }
}

// A warning that the claims find in the text is one that the code finds in its lines.
pub proof fn warning_is_read(lines: [Line], last_stable: Version?) {
  spec raw_lines = raw_lines_of(lines)

  require is_classified(lines), is_last_stable(last_stable, lines)

  claim if warns_in_section_that_counts(raw_lines) { has_warning(lines, last_stable) }

  prove every index in 0..lines.size {
    every above in 0..index {
      if is_in_section_that_counts(raw_lines, index, above) {
        counts(lines[above], last_stable)
          and is_under_heading_that_counts(lines, index, last_stable)
      }
    }
  }
}
