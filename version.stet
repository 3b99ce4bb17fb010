// A version as Semantic Versioning 2.0.0 defines it, and its text.

part precedence, proofs/version, proofs/precedence

pub type Number = Int where 0 <= it

// Identifiers are kept as text, even numeric ones, so they can be of any length.
pub type PreReleaseIdentifier = Text where is_pre_release_identifier(it)
pub type BuildIdentifier = Text where is_identifier(it)

// `==` compares build metadata too. To order versions, use `precedes`, which ignores it.
pub data Version {
  major: Number,
  minor: Number,
  patch: Number,
  pre_release: List<PreReleaseIdentifier> = [],
  build: List<BuildIdentifier> = [],
}

pub type InvalidVersion =
  | not_three_numbers
  | bad_number
  | number_too_large
  | bad_pre_release
  | bad_build

InvalidVersion is Shown {
  fn text(self) -> Text {
    match self {
      :not_three_numbers => "a version needs three numbers, as in 1.4.2"
      :bad_number => "a version's numbers must be ASCII digits, with no leading zero"
      :number_too_large => "a version's numbers can't be more than {Int.max_value()}"
      :bad_pre_release =>
        "a pre-release must be ASCII letters, digits or hyphens with single dots between them, "
          + "and its numbers must have no leading zero"
      :bad_build =>
        "build metadata must be ASCII letters, digits or hyphens with single dots between them"
    }
  }
}

pub fn is_identifier(text: Str) -> Bool {
  text.size > 0 and text.bytes.all(byte => byte is '0'..='9' | 'a'..='z' | 'A'..='Z' | '-')
}

pub fn is_digits(text: Str) -> Bool { text.bytes.all(byte => byte is '0'..='9') }

// Leading zeros would give one number several spellings.
fn is_number(text: Str) -> Bool {
  text.size > 0 and is_digits(text) and (text.size == 1 or text[0] != '0')
}

fn is_pre_release_identifier(text: Str) -> Bool {
  is_identifier(text) and (is_number(text) or not is_digits(text))
}

// Reads text such as "1.4.2" or "2.0.0-rc.1+sha.5114f85". If the text has three numbers and several
// faults, the leftmost part that has one is reported.
pub fn Version.parse(text: Str) -> Version fails InvalidVersion {
  claim if succeeds { spelling(result) == text }
  claim if first_fault(text) is some(fault) { fails fault } else { succeeds }

  // Build metadata is cut off first, since it may have hyphens.
  (release, build) = text.cut('+')
  (numbers, pre_release) = release.cut('-')

  // Every heading in a changelog is parsed, so the parts aren't collected in a list.
  var parts = numbers.split('.')
  (some(major), some(minor), some(patch), none) =
    (parts.next(), parts.next(), parts.next(), parts.next()) else fail :not_three_numbers
  prove numbers == major + "." + minor + "." + patch

  Version {
    major: parse_number(major),
    minor: parse_number(minor),
    patch: parse_number(patch),
    pre_release: if pre_release is some(dotted) {
      parse_pre_release(dotted) else fail :bad_pre_release
    } else {
      []
    },
    build: if build is some(dotted) { parse_build(dotted) else fail :bad_build } else { [] },
  }
}

fn parse_number(text: Str) -> Number fails InvalidVersion {
  claim if succeeds { decimal(result) == text } by { one_decimal(text) }
  claim if number_fault(text) is some(fault) { fails fault } else { succeeds }

  if not is_number(text) { fail :bad_number }
  text.bytes.parse_digits(10) else fail :number_too_large
}

fn parse_pre_release(text: Str) -> List<PreReleaseIdentifier>? {
  claim (result is not none)
    == every part in text.bytes.parts('.') { fits_pre_release_grammar(part) }
  claim if result is some(found) { found == text.bytes.parts('.') }
  claim if result is some(found) { found.size > 0 and found.join(".") == text } by {
    parts_rejoin(text, text.bytes.parts('.'), ".")
  }

  var identifiers = List<PreReleaseIdentifier>()
  for part in text.split('.') { identifiers.push(try PreReleaseIdentifier.of(part)) }
  identifiers
}

pub fn parse_build(text: Str) -> List<BuildIdentifier>? {
  claim (result is not none)
    == every part in text.bytes.parts('.') { fits_identifier_grammar(part) }
  claim if result is some(found) { found == text.bytes.parts('.') }
  claim if result is some(found) { found.size > 0 and found.join(".") == text }

  var identifiers = List<BuildIdentifier>()
  for part in text.split('.') { identifiers.push(try BuildIdentifier.of(part)) }
  identifiers
}

pub Version is Shown {
  fn text(self) -> Text {
    claim result == spelling(self)

    var text = "{@major}.{@minor}.{@patch}"
    if not @pre_release.is_empty() { text += "-{@pre_release.join(".")}" }
    if not @build.is_empty() { text += "+{@build.join(".")}" }
    text
  }
}

// How a version is written, for the claims above.
pub spec fn spelling(version: Version) -> [u8] {
  numbers_spelling(version) + suffix('-', version.pre_release) + suffix('+', version.build)
}

pub spec fn numbers_spelling(version: Version) -> [u8] {
  decimal(version.major) + ['.'] + decimal(version.minor) + ['.'] + decimal(version.patch)
}

spec fn suffix(mark: u8, identifiers: [[u8]]) -> [u8] {
  if identifiers.size == 0 { [] } else { [mark] + identifiers.join(".") }
}

// All the reasons that a text isn't a version, in the order that they're reported.
pub spec fn first_fault(text: [u8]) -> InvalidVersion? {
  (release, build) = text.cut('+')
  (core, pre_release) = release.cut('-')
  numbers = core.parts('.')
  if numbers.size != 3 { return :not_three_numbers }
  if number_fault(numbers[0]) is some(fault) { return fault }
  if number_fault(numbers[1]) is some(fault) { return fault }
  if number_fault(numbers[2]) is some(fault) { return fault }
  if pre_release is some(dotted)
      and any part in dotted.parts('.') { not fits_pre_release_grammar(part) } {
    return :bad_pre_release
  }

  if build is some(dotted) and any part in dotted.parts('.') { not fits_identifier_grammar(part) } {
    return :bad_build
  }

  none
}

spec fn number_fault(text: [u8]) -> InvalidVersion? {
  if text.size == 0 or not is_numeric(text) { return :bad_number }
  if text.size > 1 and text[0] == '0' { return :bad_number }
  if value_of_digits(text, 10) > Int.max_value() { :number_too_large } else { none }
}

pub spec fn fits_identifier_grammar(text: [u8]) -> Bool {
  text.size > 0 and every byte in text { byte is '0'..='9' | 'a'..='z' | 'A'..='Z' | '-' }
}

spec fn fits_pre_release_grammar(text: [u8]) -> Bool {
  fits_identifier_grammar(text)
    and (text.size == 1 or text[0] != '0' or any byte in text { byte is not '0'..='9' })
}
