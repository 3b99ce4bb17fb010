// The proof that the code finds in a changelog's lines what the claims find in its text.

part of reading

// A warning that the claims find in the text is one that the code finds in its lines.
pub proof fn warning_is_read(text_lines: [[u8]], lines: [Line], last_stable: Version?) {
  require lines.size == text_lines.size, is_last_stable(last_stable, lines)
  require every index, line in lines {
    describes(line, text_lines[index], is_outside_blocks(text_lines, index))
  }

  claim if warns_in_section_that_counts(text_lines) { has_warning(lines, last_stable) }

  prove every index in 0..lines.size {
    every above in 0..index {
      if is_in_section_that_counts(text_lines, index, above) {
        counts(lines[above], last_stable)
          and is_under_heading_that_counts(lines, index, last_stable)
      }
    }
  }
}
