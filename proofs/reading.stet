// The proof that the code finds in a changelog's lines what the claims find in its text.

part of reading

// A warning that the claims find in the text is one that the code finds in its lines.
pub proof fn warning_is_read(lines: [Line], last_stable: Version?) {
  spec raw_lines = raw_lines_of(lines)

  require is_classified(lines), is_last_stable(last_stable, lines)

  claim if warns_in_section_that_counts(raw_lines) { has_warning(lines, last_stable) }

  prove every index in 0..lines.size {
    every above in 0..index {
      if is_in_section_that_counts(raw_lines, index, above) {
        counts(lines[above], last_stable)
          and is_under_heading_that_counts(lines, index, last_stable)
      }
    }
  }
}
