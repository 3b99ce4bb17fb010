// What each line of a changelog's text is. Whether it belongs there is up to reading.stet.

part proofs/lines

import ./changelog_spec {
  Nesting, holds_warning, is_entry, is_heading_of, is_outside_blocks, is_section, is_title_of,
  is_warning, is_warning_at, nesting_after, nesting_at, unmarked, whitespace,
}
import ./entries { Kind }
import ./version { Version, spelling, spelling_has_no_fault, spelling_is_unique }

pub type Heading = unreleased | release(Version) | malformed

// A code block holds the character and the length of the fence that opened it.
pub type Block = code(u8, Size) | comment

pub type Line =
  | section(Heading)
  | group(Kind?)  // An unknown group has no kind.
  | entry(Str)
  | opening(Block)
  | enclosed  // It's inside a block, or is a whole comment by itself.
  | closing
  | text(Str)
  | blank

// Takes a text that was split at each LF.
pub fn classify(lines: [Str]) -> List<Line> {
  claim result.size == lines.size
  claim every index, line in result {
    describes(line, lines[index], is_outside_blocks(lines, index))
  }

  var classified = List<Line>(), open: Block? = none
  classified.reserve(lines.size)
  for index, line in lines {
    invariant classified.size == index
    invariant nesting_of(open) == nesting_at(lines, index)

    if open is some(block) {
      if closes(line, block) { open = none }
      classified.push(if open is none { :closing } else { :enclosed })
    } else {
      found = classify_line(line)
      if found is :opening(block) { open = block }
      classified.push(found)
    }
  }

  classified
}

// Takes a line that isn't in a block.
fn classify_line(line: Str) -> Line {
  claim nesting_after(:outside, line)
    == if result is :opening(block) { nesting_of(block) } else { :outside }
  claim describes(result, line, is_outside: true)

  content = without_mark(line).trim_end()
  if read_fence(content) is some(block) { return :opening(block) }
  if content.starts_with("<!--") {
    return if closes(line, :comment) { :enclosed } else { :opening(:comment) }
  }

  if content.strip_prefix("## ") is some(title) { return :section(read_heading(title)) }
  if content.strip_prefix("### ") is some(name) { return :group(kind_of_group(name.lower_ascii())) }
  if is_divider(content) { return :text(content) }
  for bullet in ["- ", "* ", "+ "] {
    if content.strip_prefix(bullet) is some(summary) {
      proof summary_keeps_warning(content)
      return :entry(summary.trim())
    }
  }

  if content.is_empty() { :blank } else { :text(content) }
}

fn read_fence(content: Str) -> Block? {
  if content.starts_with("~~~") { return :code('~', content.bytes.skip(0, "~")) }
  if not content.starts_with("```") { return none }

  // With another backtick, the line only begins with inline code.
  size = content.bytes.skip(0, "`")
  if content.bytes[size..].has('`') { none } else { :code('`', size) }
}

fn closes(line: Str, block: Block) -> Bool {
  content = without_mark(line).trim_end()
  match block {
    :code(character, size) => content.size >= size and content.bytes.all(byte => byte == character)
    :comment => content.contains("-->")
  }
}

fn is_divider(content: Str) -> Bool {
  [first, ..] = content.bytes else return false
  first is '*' | '-'
    and content.bytes.all(byte => byte == first or byte == ' ')
    and content.bytes.count(byte => byte == first) >= 3
}

// Some editors begin a file with a byte order mark, which would hide a heading there.
pub fn without_mark(line: Str) -> Str {
  claim result == unmarked(line)

  line.trim_prefix("\u{feff}")
}

pub fn is_unreleased_label(label: Str) -> Bool { label.equals_no_case_ascii("[Unreleased]") }

fn read_heading(title: Str) -> Heading {
  claim every version: Version { (result == :release(version)) == is_title_of(title, version) }

  if is_unreleased_label(title) { return :unreleased }
  (label, _) = title.cut(' ')
  opened = label.strip_prefix("[") else return :malformed
  name = opened.strip_suffix("]") else return :malformed
  parsed = Version.parse(name) catch _ {
    prove every version: Version { spelling(version) != name } by { spelling_has_no_fault(version) }

    return :malformed
  }

  prove every version: Version {
    if spelling(version) == name { version == parsed }
  } by {
    spelling_is_unique(version, parsed)
  }

  :release(parsed)
}

table kind_of_group(lowercase_name: Str) -> Kind? {
  "breaking" or "removed"              => :breaking
  "added" or "changed" or "deprecated" => :feature
  "fixed" or "security"                => :fix
  "internal"                           => :internal
  else                                 => none
}

const spacing = ascii_set(" \t")
const label_ends = ascii_set("] ")

// Returns the title of a line that looks like a heading, but starts no section or group.
fn Line.misspelled_title(self) -> Str? {
  :text(text) = self else return none
  after_hash = try text.trim_start_chars(spacing).strip_prefix("#")
  after_hash.trim_start_chars("#").trim_start_chars(spacing)
}

pub fn Line.misspelled_version(self) -> Version? {
  title = try @misspelled_title()
  (name, _) = title.trim_prefix("[").trim_prefix("v").cut_in(label_ends)
  Version.parse(name) catch _ { return none }
}

pub fn Line.is_misspelled_group(self) -> Bool {
  @misspelled_title() is some(title) and kind_of_group(title.lower_ascii()) is not none
}

// Without the stars it takes capitals, since "Breaking out of a loop" is an ordinary summary.
pub fn is_marked_breaking(summary: Str) -> Bool {
  summary.starts_with("BREAKING") or summary.starts_with_no_case_ascii("**Breaking")
}

// Whether the line speaks of a breaking change, though it may not be an entry or marked as one.
pub fn Line.warns(self) -> Bool {
  claim result == (self is :entry(words) | :text(words) and holds_warning(words))

  :entry(text) | :text(text) = self else return false
  for at, byte in text.bytes {
    if byte is 'b' | 'B' and starts_with_warning(text.bytes[at..]) { return true }
  }

  false
}

fn starts_with_warning(text: [u8]) -> Bool {
  claim result == is_warning_at(text, 0)

  text.starts_with_no_case_ascii("breaking")
    and (text.get("breaking".size) is some(':' | ']' | '*')
      or ["BREAKING", "Breaking change", "Breaking Change"].any(words => text.starts_with(words)))
}

// The rest ties what this module finds to how the claims read a changelog.

spec fn nesting_of(open: Block?) -> Nesting {
  match open {
    some(:code(character, size)) => :in_code(character, size)
    some(:comment) => :in_comment
    none => :outside
  }
}

// Whether the code's reading of a line agrees with the claims'.
pub spec fn describes(found: Line, line: [u8], is_outside: Bool) -> Bool {
  (found is :section(_)) == (is_outside and is_section(line))
    and (found is :entry(_)) == (is_outside and is_entry(line))
    and (if found is :text(_) { is_outside })
    and (if is_outside and is_warning(line) { found.warns() })
    and every version: Version {
      (found == :section(:release(version))) == (is_outside and is_heading_of(line, version))
    }
}
