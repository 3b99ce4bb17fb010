// What each line of a changelog's text is. Whether it belongs there is up to reading.stet.

part proofs/lines

import ./changelog_spec {
  Nesting, holds_warning, is_entry, is_heading_of, is_outside_blocks, is_section, is_title_of,
  is_warning, is_warning_at, nesting_after, nesting_at, unmarked, whitespace,
}
import ./entries { Kind }
import ./version { Version, spelling, spelling_has_no_fault, spelling_is_unique }

// The version is boxed so that a line stays small, which makes a long changelog faster to read.
pub type Heading = unreleased | release(Box<Version>) | malformed

// A code block holds the character and the length of the fence that opened it.
pub type Block = code(u8, Size) | comment

pub type Role =
  | section(Heading)
  | group(Kind?)  // An unknown group has no kind.
  | entry(Str)
  | opening(Block)
  | enclosed  // It's inside a block, or is a whole comment by itself.
  | closing
  | text(Str)
  | blank

// `raw` is the line as it was written, without its LF but with any CR.
pub data Line { raw: Str, role: Role }

pub fn classify(text: Str) -> List<Line> {
  spec raw_lines = text.bytes.parts('\n')

  claim raw_lines_of(result) == raw_lines and is_classified(result)

  var lines = List<Line>(), open: Block? = none
  lines.reserve(text.count("\n") + 1)
  for raw in text.split('\n') {
    invariant lines.size <= raw_lines.size and _rest.remaining() == raw_lines[lines.size..]
    invariant nesting_of(open) == nesting_at(raw_lines, lines.size)
    invariant every index, line in lines {
      line.raw == raw_lines[index]
        and describes(line.role, line.raw, is_outside_blocks(raw_lines, index))
    }

    if open is some(block) {
      if closes(raw, block) { open = none }
      lines.push(Line { raw, role: if open is none { :closing } else { :enclosed } })
    } else {
      role = role_of(raw)
      if role is :opening(block) { open = block }
      lines.push(Line { raw, role })
    }
  }

  lines
}

// Takes a line that isn't in a block.
fn role_of(raw: Str) -> Role {
  claim nesting_after(:outside, raw)
    == if result is :opening(block) { nesting_of(block) } else { :outside }
  claim describes(result, raw, is_outside: true)

  content = without_mark(raw).trim_end()
  if read_fence(content) is some(block) { return :opening(block) }
  if content.starts_with("<!--") {
    return if closes(raw, :comment) { :enclosed } else { :opening(:comment) }
  }

  if content.strip_prefix("## ") is some(title) { return :section(read_heading(title)) }
  if content.strip_prefix("### ") is some(name) { return :group(kind_of_group(name.lower_ascii())) }
  if is_divider(content) { return :text(content) }
  for bullet in ["- ", "* ", "+ "] {
    if content.strip_prefix(bullet) is some(summary) {
      proof summary_keeps_warning(content)
      return :entry(summary.trim())
    }
  }

  if content.is_empty() { :blank } else { :text(content) }
}

fn read_fence(content: Str) -> Block? {
  if content.starts_with("~~~") { return :code('~', content.bytes.skip(0, "~")) }
  if not content.starts_with("```") { return none }

  // With another backtick, the line only begins with inline code.
  size = content.bytes.skip(0, "`")
  if content.bytes[size..].has('`') { none } else { :code('`', size) }
}

fn closes(raw: Str, block: Block) -> Bool {
  content = without_mark(raw).trim_end()
  match block {
    :code(character, size) => content.size >= size and content.bytes.all(byte => byte == character)
    :comment => content.contains("-->")
  }
}

fn is_divider(content: Str) -> Bool {
  [first, ..] = content.bytes else return false
  first is '*' | '-'
    and content.bytes.all(byte => byte == first or byte == ' ')
    and content.bytes.count(byte => byte == first) >= 3
}

// Some editors begin a file with a byte order mark, which would hide a heading there.
pub fn without_mark(raw: Str) -> Str {
  claim result == unmarked(raw)

  raw.trim_prefix("\u{feff}")
}

pub fn is_unreleased_label(label: Str) -> Bool { label.equals_no_case_ascii("[Unreleased]") }

fn read_heading(title: Str) -> Heading {
  claim every version: Version { (result == :release(version)) == is_title_of(title, version) }

  if is_unreleased_label(title) { return :unreleased }
  (label, _) = title.cut(' ')
  opened = label.strip_prefix("[") else return :malformed
  name = opened.strip_suffix("]") else return :malformed
  parsed = Version.parse(name) catch _ {
    prove every version: Version { spelling(version) != name } by { spelling_has_no_fault(version) }

    return :malformed
  }

  prove every version: Version {
    if spelling(version) == name { version == parsed }
  } by {
    spelling_is_unique(version, parsed)
  }

  :release(Box.of(parsed))
}

table kind_of_group(lowercase_name: Str) -> Kind? {
  "breaking" or "removed"              => :breaking
  "added" or "changed" or "deprecated" => :feature
  "fixed" or "security"                => :fix
  "internal"                           => :internal
  else                                 => none
}

const spacing = ascii_set(" \t")
const label_ends = ascii_set("] ")

// Returns the title of a line that looks like a heading, but starts no section or group.
fn Role.misspelled_title(self) -> Str? {
  :text(text) = self else return none
  after_hash = try text.trim_start_chars(spacing).strip_prefix("#")
  after_hash.trim_start_chars("#").trim_start_chars(spacing)
}

pub fn Role.misspelled_version(self) -> Version? {
  title = try @misspelled_title()
  (name, _) = title.trim_prefix("[").trim_prefix("v").cut_in(label_ends)
  Version.parse(name) catch _ { return none }
}

pub fn Role.is_misspelled_group(self) -> Bool {
  @misspelled_title() is some(title) and kind_of_group(title.lower_ascii()) is not none
}

// Without the stars it takes capitals, since "Breaking out of a loop" is an ordinary summary.
pub fn is_marked_breaking(summary: Str) -> Bool {
  summary.starts_with("BREAKING") or summary.starts_with_no_case_ascii("**Breaking")
}

// Whether the line speaks of a breaking change, though it may not be an entry or marked as one.
pub fn Role.warns(self) -> Bool {
  claim result == (self is :entry(words) | :text(words) and holds_warning(words))

  :entry(text) | :text(text) = self else return false
  for at, byte in text.bytes {
    if byte is 'b' | 'B' and starts_with_warning(text.bytes[at..]) { return true }
  }

  false
}

fn starts_with_warning(text: [u8]) -> Bool {
  claim result == is_warning_at(text, 0)

  text.starts_with_no_case_ascii("breaking")
    and (text.get("breaking".size) is some(':' | ']' | '*')
      or ["BREAKING", "Breaking change", "Breaking Change"].any(words => text.starts_with(words)))
}

// The rest ties what this module finds to how the claims read a changelog.

spec fn nesting_of(open: Block?) -> Nesting {
  match open {
    some(:code(character, size)) => :in_code(character, size)
    some(:comment) => :in_comment
    none => :outside
  }
}

pub spec fn raw_lines_of(lines: [Line]) -> [[u8]] { lines.map(line => line.raw.bytes) }

// Whether the code's reading of every line agrees with the claims'.
pub spec fn is_classified(lines: [Line]) -> Bool {
  every index, line in lines {
    describes(line.role, line.raw, is_outside_blocks(raw_lines_of(lines), index))
  }
}

spec fn describes(role: Role, raw: [u8], is_outside: Bool) -> Bool {
  (role is :section(_)) == (is_outside and is_section(raw))
    and (role is :entry(_)) == (is_outside and is_entry(raw))
    and (if role is :text(_) { is_outside })
    and (if is_outside and is_warning(raw) { role.warns() })
    and every version: Version {
      (role == :section(:release(version))) == (is_outside and is_heading_of(raw, version))
    }
}
