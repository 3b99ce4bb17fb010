// What each line of a changelog's text is. Whether it belongs there is up to reading.stet.

part proofs/lines

import ./entries { Kind }
import ./version { Version, is_lower, spelling, spelling_has_no_fault, spelling_is_unique }

pub type Heading = unreleased | release(Version) | malformed

// A code block holds the character and the length of the fence that opened it.
pub type Block = code(u8, Size) | comment

pub type Line =
  | section(Heading)
  | group(Kind?)  // An unknown group has no kind.
  | entry(Str)
  | opening(Block)
  | enclosed  // It's inside a block, or is a whole comment by itself.
  | closing
  | text(Str)
  | blank

// Takes a text that was split at each LF.
pub fn classify(lines: [Str]) -> List<Line> {
  claim result.size == lines.size
  claim every index, line in result {
    describes(line, lines[index], is_outside_blocks(lines, index))
  }

  var classified = List<Line>(), open: Block? = none
  classified.reserve(lines.size)
  for index, line in lines {
    invariant classified.size == index
    invariant nesting_of(open) == nesting_at(lines, index)

    if open is some(block) {
      if closes(line, block) { open = none }
      classified.push(if open is none { :closing } else { :enclosed })
    } else {
      found = classify_line(line)
      if found is :opening(block) { open = block }
      classified.push(found)
    }
  }

  classified
}

// Takes a line that isn't in a block.
fn classify_line(line: Str) -> Line {
  claim nesting_after(:outside, line)
    == if result is :opening(block) { nesting_of(block) } else { :outside }
  claim describes(result, line, true)

  content = without_mark(line).trim_end()
  if read_fence(content) is some(block) { return :opening(block) }
  if content.starts_with("<!--") {
    return if closes(line, :comment) { :enclosed } else { :opening(:comment) }
  }

  if content.strip_prefix("## ") is some(title) { return :section(read_heading(title)) }
  if content.strip_prefix("### ") is some(name) { return :group(kind_of_group(name.lower_ascii())) }
  if is_divider(content) { return :text(content) }
  for bullet in ["- ", "* ", "+ "] {
    if content.strip_prefix(bullet) is some(summary) {
      proof summary_keeps_warning(content)
      return :entry(summary.trim())
    }
  }

  if content.is_empty() { :blank } else { :text(content) }
}

fn read_fence(content: Str) -> Block? {
  if content.starts_with("~~~") { return :code('~', content.bytes.skip(0, "~")) }
  if not content.starts_with("```") { return none }

  // With another backtick, the line only begins with inline code.
  size = content.bytes.skip(0, "`")
  if content.bytes[size..].has('`') { none } else { :code('`', size) }
}

fn closes(line: Str, block: Block) -> Bool {
  content = without_mark(line).trim_end()
  match block {
    :code(character, size) => content.size >= size and content.bytes.all(byte => byte == character)
    :comment => content.contains("-->")
  }
}

fn is_divider(content: Str) -> Bool {
  [first, ..] = content.bytes else return false
  first is '*' | '-'
    and content.bytes.all(byte => byte == first or byte == ' ')
    and content.bytes.count(byte => byte == first) >= 3
}

// Some editors begin a file with a byte order mark, which would hide a heading there.
pub fn without_mark(line: Str) -> Str {
  claim result == unmarked(line)

  line.trim_prefix("\u{feff}")
}

pub fn is_unreleased_label(label: Str) -> Bool { label.equals_no_case_ascii("[Unreleased]") }

fn read_heading(title: Str) -> Heading {
  claim every version: Version { (result == :release(version)) == is_title_of(title, version) }

  if is_unreleased_label(title) { return :unreleased }
  (label, _) = title.cut(' ')
  opened = label.strip_prefix("[") else return :malformed
  name = opened.strip_suffix("]") else return :malformed
  parsed = Version.parse(name) catch _ {
    prove every version: Version { spelling(version) != name } by { spelling_has_no_fault(version) }

    return :malformed
  }

  prove every version: Version {
    if spelling(version) == name { version == parsed }
  } by {
    spelling_is_unique(version, parsed)
  }

  :release(parsed)
}

table kind_of_group(lowercase_name: Str) -> Kind? {
  "breaking" or "removed"              => :breaking
  "added" or "changed" or "deprecated" => :feature
  "fixed" or "security"                => :fix
  "internal"                           => :internal
  else                                 => none
}

const spacing = ascii_set(" \t")
const label_ends = ascii_set("] ")

// Returns the title of a line that looks like a heading, but starts no section or group.
fn Line.misspelled_title(self) -> Str? {
  :text(text) = self else return none
  after_hash = try text.trim_start_chars(spacing).strip_prefix("#")
  after_hash.trim_start_chars("#").trim_start_chars(spacing)
}

pub fn Line.misspelled_version(self) -> Version? {
  title = try @misspelled_title()
  (name, _) = title.trim_prefix("[").trim_prefix("v").cut_in(label_ends)
  Version.parse(name) catch _ { return none }
}

pub fn Line.is_misspelled_group(self) -> Bool {
  @misspelled_title() is some(title) and kind_of_group(title.lower_ascii()) is not none
}

// Without the stars it takes capitals, since "Breaking out of a loop" is an ordinary summary.
pub fn is_marked_breaking(summary: Str) -> Bool {
  summary.starts_with("BREAKING") or summary.starts_with_no_case_ascii("**Breaking")
}

// Whether the line speaks of a breaking change, though it may not be an entry or marked as one.
pub fn Line.warns(self) -> Bool {
  claim result == (self is :entry(words) | :text(words) and holds_warning(words))

  :entry(text) | :text(text) = self else return false
  for at, byte in text.bytes {
    if byte is 'b' | 'B' and starts_with_warning(text.bytes[at..]) { return true }
  }

  false
}

fn starts_with_warning(text: [u8]) -> Bool {
  claim result == is_warning_at(text, 0)

  text.starts_with_no_case_ascii("breaking")
    and (text.get("breaking".size) is some(':' | ']' | '*')
      or ["BREAKING", "Breaking change", "Breaking Change"].any(words => text.starts_with(words)))
}

// The rest is how the claims read a changelog, which is kept apart from the code on purpose.

const whitespace = ascii_set(" \t\r\n\u{c}")

pub spec fn unmarked(line: [u8]) -> [u8] {
  if line.starts_with("\u{feff}") { line[3..] } else { line }
}

pub spec fn content_of(line: [u8]) -> [u8] { unmarked(line).trim_end_chars(whitespace) }

pub spec type Nesting = outside | in_code(u8, Int) | in_comment

// Which block is open at the start of the line with this index.
pub spec fn nesting_at(lines: [[u8]], index: Int) -> Nesting {
  if index <= 0 or index > lines.size { return :outside }
  nesting_after(nesting_at(lines, index - 1), lines[index - 1])
}

pub spec fn nesting_after(nesting: Nesting, line: [u8]) -> Nesting {
  content = content_of(line)
  if nesting is :in_code(character, size) {
    is_closed = content.size >= size and every byte in content { byte == character }
    if is_closed { :outside } else { nesting }
  } else if nesting is :in_comment or content.starts_with("<!--") {
    if content.contains("-->") { :outside } else { :in_comment }
  } else if content.starts_with("~~~") {
    :in_code('~', content.skip(0, "~"))
  } else if content.starts_with("```") and not content[content.skip(0, "`")..].has('`') {
    :in_code('`', content.skip(0, "`"))
  } else {
    :outside
  }
}

spec fn nesting_of(open: Block?) -> Nesting {
  match open {
    some(:code(character, size)) => :in_code(character, size)
    some(:comment) => :in_comment
    none => :outside
  }
}

pub spec fn is_outside_blocks(lines: [[u8]], index: Int) -> Bool {
  0 <= index <= lines.size and nesting_at(lines, index) is :outside
}

pub spec fn is_section(line: [u8]) -> Bool { content_of(line).starts_with("## ") }

pub spec fn is_first_section(lines: [[u8]], index: Int) -> Bool {
  0 <= index < lines.size
    and is_outside_blocks(lines, index)
    and is_section(lines[index])
    and every earlier in 0..index {
      not (is_outside_blocks(lines, earlier) and is_section(lines[earlier]))
    }
}

pub spec fn is_heading_of(line: [u8], version: Version) -> Bool {
  is_section(line) and is_title_of(content_of(line)[3..], version)
}

spec fn is_title_of(title: [u8], version: Version) -> Bool {
  title.cut(' ').0 == ['['] + spelling(version) + [']']
}

pub spec fn is_entry(line: [u8]) -> Bool {
  content = content_of(line)
  content is ['-' | '*' | '+', ' ', ..]
    and not is_row_of(content, '-')
    and not is_row_of(content, '*')
}

spec fn is_row_of(content: [u8], mark: u8) -> Bool {
  content.count(byte => byte == mark) >= 3 and every byte in content { byte == mark or byte == ' ' }
}

// Whether a line that isn't in a block warns of a breaking change.
pub spec fn is_warning(line: [u8]) -> Bool {
  content = content_of(line)
  nesting_after(:outside, line) is :outside
    and not content.starts_with("<!--")
    and not content.starts_with("## ")
    and not content.starts_with("### ")
    and holds_warning(content)
}

spec fn holds_warning(text: [u8]) -> Bool {
  any at in 0..text.size { is_warning_at(text, at) }
}

spec fn is_warning_at(text: [u8], at: Int) -> Bool {
  appears_at(text, "BREAKING", at)
    or appears_at(text, "Breaking change", at)
    or appears_at(text, "Breaking Change", at)
    or 0 <= at < text.size - 8
      and text[at..].starts_with_no_case_ascii("breaking")
      and text[at + 8] is ':' | ']' | '*'
}

// Whether the code's reading of a line agrees with the claims'. A live line is outside any block.
pub spec fn describes(found: Line, line: [u8], is_live: Bool) -> Bool {
  (found is :section(_)) == (is_live and is_section(line))
    and (found is :entry(_)) == (is_live and is_entry(line))
    and (if found is :text(_) { is_live })
    and (if is_live and is_warning(line) { found.warns() })
    and every version: Version {
      (found == :section(:release(version))) == (is_live and is_heading_of(line, version))
    }
}

// Whether every version in a heading is lower than this one.
pub spec fn is_above_headings(lines: [[u8]], version: Version) -> Bool {
  every index, line in lines {
    every other: Version {
      if is_outside_blocks(lines, index) and is_heading_of(line, other) { is_lower(other, version) }
    }
  }
}

// Whether this version has a heading, and every other heading's version is lower.
pub spec fn is_last_version(lines: [[u8]], version: Version) -> Bool {
  any index in 0..lines.size { is_last_version_at(lines, index, version) }
}

pub spec fn is_last_version_at(lines: [[u8]], index: Int, version: Version) -> Bool {
  0 <= index < lines.size
    and is_outside_blocks(lines, index)
    and is_heading_of(lines[index], version)
    and every at, line in lines {
      every other: Version {
        if at != index and is_outside_blocks(lines, at) and is_heading_of(line, other) {
          is_lower(other, version)
        }
      }
    }
}

pub spec fn warns_in_section_that_counts(lines: [[u8]]) -> Bool {
  any index in 0..lines.size {
    any heading_index in 0..index {
      is_in_section_that_counts(lines, index, heading_index)
        and is_outside_blocks(lines, index)
        and is_warning(lines[index])
    }
  }
}

// Whether this line is in a section that has no version, or one that's above every stable heading.
pub spec fn is_in_section_that_counts(lines: [[u8]], index: Int, heading_index: Int) -> Bool {
  0 <= heading_index < index < lines.size
    and is_outside_blocks(lines, heading_index)
    and is_section(lines[heading_index])
    and (every between in heading_index + 1..index {
      not (is_outside_blocks(lines, between) and is_section(lines[between]))
    })
    and every version: Version {
      if is_heading_of(lines[heading_index], version) { is_above_stable_headings(lines, version) }
    }
}

spec fn is_above_stable_headings(lines: [[u8]], version: Version) -> Bool {
  every index, line in lines {
    every stable: Version {
      if is_outside_blocks(lines, index)
          and is_heading_of(line, stable)
          and stable.pre_release.size == 0 {
        is_lower(stable, version)
      }
    }
  }
}

// Whether the first section has an entry.
pub spec fn has_unreleased_entry(lines: [[u8]]) -> Bool {
  any first in 0..lines.size {
    any index in first + 1..lines.size {
      is_first_section(lines, first)
        and is_outside_blocks(lines, index)
        and is_entry(lines[index])
        and every between in first + 1..index {
          not (is_outside_blocks(lines, between) and is_section(lines[between]))
        }
    }
  }
}
