// Adds a release's heading and link to a changelog's text.

import ./lines { Line, is_unreleased_label, without_mark }
import ./version { Version }

// The line `[Unreleased]: URL/compare/OLD...HEAD`, in pieces that keep its spelling. OLD is
// `tag_prefix` and then `version`.
type Link { label: Str, url: Str, tag_prefix: Str, version: Str, trailing_space: Str }

// Takes a text that was split at each LF, and what each of those lines is. Returns the new text.
pub fn add_release(
  text_lines: [Str],
  lines: [Line],
  unreleased_index: Size,
  version: Version,
  date: Str,
) -> Text {
  require unreleased_index < lines.size, lines.size == text_lines.size

  var output: List<Text> = text_lines.map(line => copy line), heading_index = unreleased_index
  carriage_return = if text_lines[0].ends_with("\r") { "\r" } else { "" }

  if find_link(text_lines, lines) is some((index, link)) {
    compare = "{link.url}/compare/{link.tag_prefix}"
    output[index] = "{link.label}: {compare}{version}...HEAD{link.trailing_space}"
    release_link = "[{version}]: {compare}{link.version}...{link.tag_prefix}{version}"
    insert_after(edit output, index, release_link, carriage_return)
    if index < unreleased_index { heading_index += 1 }
  }

  insert_after(edit output, heading_index, "", carriage_return)
  insert_after(edit output, heading_index + 1, "## [{version}] - {date}", carriage_return)
  output.join("\n")
}

// The last line has no ending. If a line is added after it, it gets one and the new line doesn't.
fn insert_after(edit lines: List<Text>, index: Size, line: Str, carriage_return: Str) {
  require index < lines.size

  if index == lines.size - 1 {
    lines[index] += carriage_return
    lines.push(line)
  } else {
    lines.insert(index + 1, line + carriage_return)
  }
}

fn find_link(text_lines: [Str], lines: [Line]) -> (Size, Link)? {
  require lines.size == text_lines.size

  for index, line in lines {
    if line is :text and read_link(text_lines[index]) is some(link) { return (index, link) }
  }

  none
}

fn read_link(line: Str) -> Link? {
  (label, target) = line.cut_text(": ")
  if not is_unreleased_label(without_mark(label)) { return none }

  (url, range) = (try target).cut_last_text("/compare/")
  (tag, rest) = (try range).cut_text("...HEAD")
  trailing_space = try rest
  if not trailing_space.trim_end().is_empty() { return none }

  version = tag.trim_prefix("v")
  _ = Version.parse(version) catch _ { return none }
  Link {
    label,
    url,
    tag_prefix: if tag.starts_with("v") { "v" } else { "" },
    version,
    trailing_space,
  }
}
