// The proof that a warning is still found once its line has lost a bullet and some whitespace.

part of lines

proof fn warning_is_at_start(text: [u8], at: Int) {
  require 0 <= at < text.size
  claim is_warning_at(text, at) == is_warning_at(text[at..], 0)
  claim if is_warning_at(text, at) { text[at] is 'b' | 'B' }
}

proof fn summary_keeps_warning(content: [u8]) {
  require content is ['-' | '*' | '+', ' ', ..], content == content.trim_end_chars(whitespace)
  claim if holds_warning(content) { holds_warning(content[2..].trim_chars(whitespace)) }

  spec start = content.skip(2, whitespace)
  prove content[2..].trim_end_chars(whitespace) == content[2..]
  prove content[2..].trim_chars(whitespace) == content[start..]
  prove every at in 0..content.size {
    if is_warning_at(content, at) { start <= at and is_warning_at(content[start..], at - start) }
  } by {
    warning_is_at_start(content, at)
    warning_is_at_start(content[start..], at - start)
  }
}
