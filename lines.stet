// What each line of a changelog's text is. Whether it belongs there is up to reading.stet.

import ./changelog { Kind }
import ./version { Version }

pub type Heading = unreleased | release(Version) | malformed

pub type Line =
  | section(Heading)
  | group(Kind?)  // An unknown group has no kind.
  | entry(Str)
  | fence
  | code
  | text
  | blank

// Takes a text that was split at each LF.
pub fn classify(lines: [Str]) -> List<Line> {
  var classified = List<Line>(), is_in_code = false
  for line in lines {
    found = classify_line(line)
    if found is :fence { is_in_code = not is_in_code }
    classified.push(if is_in_code and found is not :fence { :code } else { found })
  }

  classified
}

fn classify_line(line: Str) -> Line {
  content = without_mark(line).trim_end()
  if content.starts_with("```") { return :fence }
  if content.strip_prefix("## ") is some(title) { return :section(read_heading(title)) }
  if content.strip_prefix("### ") is some(name) { return :group(kind_of_group(name.lower_ascii())) }
  for bullet in ["- ", "* ", "+ "] {
    if content.strip_prefix(bullet) is some(summary) { return :entry(summary.trim()) }
  }

  if content.is_empty() { :blank } else { :text }
}

// Some editors begin a file with a byte order mark, which would hide a heading there.
pub fn without_mark(line: Str) -> Str { line.trim_prefix("\u{feff}") }

pub fn is_unreleased_label(label: Str) -> Bool { label.equals_no_case_ascii("[Unreleased]") }

fn read_heading(title: Str) -> Heading {
  if is_unreleased_label(title) { return :unreleased }
  (label, _) = title.cut(' ')
  opened = label.strip_prefix("[") else return :malformed
  name = opened.strip_suffix("]") else return :malformed
  :release(Version.parse(name) catch _ { return :malformed })
}

table kind_of_group(lowercase_name: Str) -> Kind? {
  "breaking" or "removed"              => :breaking
  "added" or "changed" or "deprecated" => :feature
  "fixed" or "security"                => :fix
  "internal"                           => :internal
  else                                 => none
}

// Without the stars it takes capitals, since "Breaking out of a loop" is an ordinary summary.
pub fn is_marked_breaking(summary: Str) -> Bool {
  summary.starts_with("BREAKING") or summary.starts_with_no_case_ascii("**Breaking")
}
