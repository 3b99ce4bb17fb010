// The proof that printing and parsing undo each other.

part of version

pub proof fn printed_version_reads_back(version: Version) {
  claim Version.parse(version.text()) == version

  spelling_has_no_fault(version)
  spelling_is_unique(version, Version.parse(version.text()))
}

pub proof fn spelling_has_no_fault(version: Version) {
  claim first_fault(spelling(version)) is none

  spelling_comes_apart(version)
}

pub proof fn spelling_is_unique(a: Version, b: Version) {
  claim if spelling(a) == spelling(b) { a == b }

  spelling_comes_apart(a)
  spelling_comes_apart(b)
}

pub proof fn parsed_version_reads_back(text: Str) {
  claim if Version.parse(text) returns version {
    version.text() == text and Version.parse(version.text()) == version
  }
}

pub proof fn spelling_is_one_word(version: Version) {
  claim not spelling(version).has('\n') and not spelling(version).has(' ')

  joined_has_no_delimiter(version.pre_release)
  joined_has_no_delimiter(version.build)
}

// Cutting and splitting a version's spelling gives back each of its parts.
proof fn spelling_comes_apart(version: Version) {
  spec numbers = numbers_spelling(version)
  spec release = numbers + suffix('-', version.pre_release)

  claim spelling(version).cut('+').0 == release
  claim is_dotted(spelling(version).cut('+').1, version.build)
  claim release.cut('-').0 == numbers
  claim is_dotted(release.cut('-').1, version.pre_release)
  claim numbers.parts('.')
    == [decimal(version.major), decimal(version.minor), decimal(version.patch)]
  claim is_numeral_of(decimal(version.major), version.major)
    and is_numeral_of(decimal(version.minor), version.minor)
    and is_numeral_of(decimal(version.patch), version.patch)

  joined_has_no_delimiter(version.pre_release)

  // The prover can do without the first of these, but the argument is the same for both lists.
  if version.pre_release.size > 0 { identifiers_split_apart(version.pre_release) }
  if version.build.size > 0 { identifiers_split_apart(version.build) }
  number_reads_back(version.major, 0)
  number_reads_back(version.minor, 0)
  number_reads_back(version.patch, 0)
}

// Whether the text splits into these identifiers, or is absent because there are none.
spec fn is_dotted(text: [u8]?, identifiers: [[u8]]) -> Bool {
  if text is some(dotted) {
    identifiers.size > 0 and dotted.parts('.') == identifiers
  } else {
    identifiers.size == 0
  }
}

spec fn is_numeral_of(text: [u8], number: Int) -> Bool {
  number_fault(text) is none and value_of_digits(text, 10) == number
}

proof fn identifiers_split_apart(identifiers: [[u8]]) {
  require identifiers.size > 0,
    every identifier in identifiers { fits_identifier_grammar(identifier) }
  decreases identifiers.size
  claim identifiers.join(".").parts('.') == identifiers

  spec others = identifiers[..identifiers.size - 1]
  if others.size > 0 { identifiers_split_apart(others) }
}

proof fn joined_has_no_delimiter(identifiers: [[u8]]) {
  spec joined = identifiers.join(".")

  require every identifier in identifiers { fits_identifier_grammar(identifier) }

  claim not joined.has('+') and not joined.has(' ') and not joined.has('\n')
}
