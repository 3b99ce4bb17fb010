// The proof that a warning is still found once its line has lost a bullet and some whitespace.

part of lines

proof fn summary_keeps_warning(content: [u8]) {
  require content is ['-' | '*' | '+', ' ', ..], content == content.trim_end_chars(whitespace)
  claim if holds_warning(content) { holds_warning(content[2..].trim_chars(whitespace)) }

  spec start = content.skip(2, whitespace)
  prove content[2..].trim_end_chars(whitespace) == content[2..]
  prove every at in 0..content.size {
    if is_warning_at(content, at) { start <= at and is_warning_at(content[start..], at - start) }
  }
}
