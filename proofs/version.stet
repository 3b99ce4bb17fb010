// The proof that printing and parsing undo each other.

part of version

pub proof fn printed_version_reads_back(version: Version) {
  claim Version.parse(version.text()) == version

  spelling_has_no_fault(version)
  spelling_is_unique(version, Version.parse(version.text()))
}

pub proof fn spelling_has_no_fault(version: Version) {
  claim first_fault(spelling(version)) is none

  spelling_cuts_apart(version)
  numbers_split_apart(version)
  if version.pre_release.size > 0 { identifiers_split_apart(version.pre_release) }
  if version.build.size > 0 { identifiers_split_apart(version.build) }
  number_reads_back(version.major, 0)
  number_reads_back(version.minor, 0)
  number_reads_back(version.patch, 0)
}

pub proof fn spelling_is_unique(a: Version, b: Version) {
  claim if spelling(a) == spelling(b) { a == b }

  spelling_cuts_apart(a)
  spelling_cuts_apart(b)
  numbers_split_apart(a)
  numbers_split_apart(b)
  if a.pre_release.size > 0 { identifiers_split_apart(a.pre_release) }
  if b.pre_release.size > 0 { identifiers_split_apart(b.pre_release) }
  if a.build.size > 0 { identifiers_split_apart(a.build) }
  if b.build.size > 0 { identifiers_split_apart(b.build) }
  number_reads_back(a.major, 0)
  number_reads_back(a.minor, 0)
  number_reads_back(a.patch, 0)
  number_reads_back(b.major, 0)
  number_reads_back(b.minor, 0)
  number_reads_back(b.patch, 0)
}

pub proof fn parsed_version_reads_back(text: Str) {
  claim if Version.parse(text) returns version {
    version.text() == text and Version.parse(version.text()) == version
  }
}

pub proof fn spelling_is_one_word(version: Version) {
  claim not spelling(version).has('\n') and not spelling(version).has(' ')

  joined_has_no_space(version.pre_release)
  joined_has_no_space(version.build)
}

proof fn spelling_cuts_apart(version: Version) {
  spec numbers = numbers_spelling(version)
  spec release = numbers + suffix('-', version.pre_release)
  claim spelling(version).cut('+').0 == release
  claim if version.build.size == 0 {
    spelling(version).cut('+').1 is none
  } else {
    spelling(version).cut('+').1 == some(version.build.join("."))
  }

  claim release.cut('-').0 == numbers
  claim if version.pre_release.size == 0 {
    release.cut('-').1 is none
  } else {
    release.cut('-').1 == some(version.pre_release.join("."))
  }

  joined_has_no_plus(version.pre_release)
}

proof fn numbers_split_apart(version: Version) {
  claim numbers_spelling(version).parts('.')
    == [decimal(version.major), decimal(version.minor), decimal(version.patch)]
}

proof fn identifiers_split_apart(identifiers: [[u8]]) {
  require identifiers.size > 0,
    every identifier in identifiers { fits_identifier_grammar(identifier) }
  decreases identifiers.size
  claim identifiers.join(".").parts('.') == identifiers

  spec others = identifiers[..identifiers.size - 1]
  if others.size > 0 { identifiers_split_apart(others) }
}

proof fn joined_has_no_plus(identifiers: [[u8]]) {
  require every identifier in identifiers { fits_identifier_grammar(identifier) }
  claim not identifiers.join(".").has('+')
}

proof fn joined_has_no_space(identifiers: [[u8]]) {
  require every identifier in identifiers { fits_identifier_grammar(identifier) }
  claim not identifiers.join(".").has('\n') and not identifiers.join(".").has(' ')
}
