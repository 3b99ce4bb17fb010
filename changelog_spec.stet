// How the claims read a changelog's text, which is split at each LF. This is kept apart from the
// code in lines.stet and reading.stet on purpose, so that one slip can't change both.

import ./version { Version, is_lower, spelling }

// One line by itself

pub const whitespace = ascii_set(" \t\r\n\u{c}")

pub spec fn unmarked(line: [u8]) -> [u8] {
  if line.starts_with("\u{feff}") { line[3..] } else { line }
}

spec fn content_of(line: [u8]) -> [u8] { unmarked(line).trim_end_chars(whitespace) }

pub spec fn is_section(line: [u8]) -> Bool { content_of(line).starts_with("## ") }

pub spec fn is_heading_of(line: [u8], version: Version) -> Bool {
  is_section(line) and is_title_of(content_of(line)[3..], version)
}

pub spec fn is_title_of(title: [u8], version: Version) -> Bool {
  title.cut(' ').0 == ['['] + spelling(version) + [']']
}

pub spec fn is_entry(line: [u8]) -> Bool {
  content = content_of(line)
  content is ['-' | '*' | '+', ' ', ..]
    and not is_row_of(content, '-')
    and not is_row_of(content, '*')
}

spec fn is_row_of(content: [u8], mark: u8) -> Bool {
  content.count(byte => byte == mark) >= 3 and every byte in content { byte == mark or byte == ' ' }
}

// Whether a line that isn't in a block warns of a breaking change.
pub spec fn is_warning(line: [u8]) -> Bool {
  content = content_of(line)
  nesting_after(:outside, line) is :outside
    and not content.starts_with("<!--")
    and not content.starts_with("## ")
    and not content.starts_with("### ")
    and holds_warning(content)
}

pub spec fn holds_warning(text: [u8]) -> Bool {
  any at in 0..text.size { is_warning_at(text, at) }
}

pub spec fn is_warning_at(text: [u8], at: Int) -> Bool {
  after_word = at + "breaking".size
  appears_at(text, "BREAKING", at)
    or appears_at(text, "Breaking change", at)
    or appears_at(text, "Breaking Change", at)
    or 0 <= at
      and after_word < text.size
      and text[at..].starts_with_no_case_ascii("breaking")
      and text[after_word] is ':' | ']' | '*'
}

// Code blocks and comments

pub spec type Nesting = outside | in_code(u8, Int) | in_comment

// Which block is open at the start of the line with this index.
pub spec fn nesting_at(raw_lines: [[u8]], index: Int) -> Nesting {
  if index <= 0 or index > raw_lines.size { return :outside }
  nesting_after(nesting_at(raw_lines, index - 1), raw_lines[index - 1])
}

pub spec fn nesting_after(nesting: Nesting, line: [u8]) -> Nesting {
  content = content_of(line)
  if nesting is :in_code(character, size) {
    is_closed = content.size >= size and every byte in content { byte == character }
    if is_closed { :outside } else { nesting }
  } else if nesting is :in_comment or content.starts_with("<!--") {
    if content.contains("-->") { :outside } else { :in_comment }
  } else if content.starts_with("~~~") {
    :in_code('~', content.skip(0, "~"))
  } else if content.starts_with("```") and not content[content.skip(0, "`")..].has('`') {
    :in_code('`', content.skip(0, "`"))
  } else {
    :outside
  }
}

pub spec fn is_outside_blocks(raw_lines: [[u8]], index: Int) -> Bool {
  0 <= index <= raw_lines.size and nesting_at(raw_lines, index) is :outside
}

// Sections and their versions

spec fn is_section_at(raw_lines: [[u8]], index: Int) -> Bool {
  0 <= index < raw_lines.size
    and is_outside_blocks(raw_lines, index)
    and is_section(raw_lines[index])
}

pub spec fn is_heading_at(raw_lines: [[u8]], index: Int, version: Version) -> Bool {
  is_section_at(raw_lines, index) and is_heading_of(raw_lines[index], version)
}

spec fn has_heading(raw_lines: [[u8]], version: Version) -> Bool {
  any index in 0..raw_lines.size { is_heading_at(raw_lines, index, version) }
}

spec fn has_no_section(raw_lines: [[u8]], start: Int, end: Int) -> Bool {
  every index in start..end { not is_section_at(raw_lines, index) }
}

pub spec fn is_first_section(raw_lines: [[u8]], index: Int) -> Bool {
  is_section_at(raw_lines, index) and has_no_section(raw_lines, 0, index)
}

// Whether this line is outside any block, and the nearest heading above it is at `heading_index`.
spec fn is_in_section(raw_lines: [[u8]], index: Int, heading_index: Int) -> Bool {
  heading_index < index < raw_lines.size
    and is_outside_blocks(raw_lines, index)
    and is_section_at(raw_lines, heading_index)
    and has_no_section(raw_lines, heading_index + 1, index)
}

pub spec fn is_above_headings(raw_lines: [[u8]], version: Version) -> Bool {
  every other: Version {
    if has_heading(raw_lines, other) { is_lower(other, version) }
  }
}

// Whether this version has a heading, and every other heading's version is lower.
pub spec fn is_last_version(raw_lines: [[u8]], version: Version) -> Bool {
  any index in 0..raw_lines.size { is_last_version_at(raw_lines, index, version) }
}

pub spec fn is_last_version_at(raw_lines: [[u8]], index: Int, version: Version) -> Bool {
  is_heading_at(raw_lines, index, version) and every at in 0..raw_lines.size {
    every other: Version {
      if at != index and is_heading_at(raw_lines, at, other) { is_lower(other, version) }
    }
  }
}

// What's waiting to be released

// A section counts if it has no version, or one that's above every stable heading.
pub spec fn is_in_section_that_counts(raw_lines: [[u8]], index: Int, heading_index: Int) -> Bool {
  is_in_section(raw_lines, index, heading_index) and every version: Version {
    every stable: Version {
      if is_heading_at(raw_lines, heading_index, version)
          and has_heading(raw_lines, stable)
          and stable.pre_release.size == 0 {
        is_lower(stable, version)
      }
    }
  }
}

pub spec fn warns_in_section_that_counts(raw_lines: [[u8]]) -> Bool {
  any index, line in raw_lines {
    any heading_index in 0..index {
      is_in_section_that_counts(raw_lines, index, heading_index) and is_warning(line)
    }
  }
}

// Whether the first section has an entry.
pub spec fn has_unreleased_entry(raw_lines: [[u8]]) -> Bool {
  any index, line in raw_lines {
    any first in 0..index {
      is_first_section(raw_lines, first)
        and is_in_section(raw_lines, index, first)
        and is_entry(line)
    }
  }
}
