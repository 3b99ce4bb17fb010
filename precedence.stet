// The order of versions.

part of version

// Whether this version is strictly lower than the other. Build metadata is ignored.
pub fn Version.precedes(self, other: Version) -> Bool {
  claim result == is_lower(self, other)

  if not @has_same_numbers(other) {
    return (@major, @minor, @patch) < (other.major, other.minor, other.patch)
  }

  if not @is_pre_release() { return false }
  not other.is_pre_release() or identifiers_precede(@pre_release, other.pre_release)
}

pub fn Version.is_pre_release(self) -> Bool { not @pre_release.is_empty() }

pub fn Version.has_same_numbers(self, other: Version) -> Bool {
  (@major, @minor, @patch) == (other.major, other.minor, other.patch)
}

fn identifiers_precede(left: [PreReleaseIdentifier], right: [PreReleaseIdentifier]) -> Bool {
  claim result == identifiers_are_lower(left, right)

  for at in 0..min(left.size, right.size) {
    invariant identifiers_are_lower(left, right) == identifiers_are_lower(left[at..], right[at..])

    if left[at] != right[at] { return identifier_precedes(left[at], right[at]) }
  }

  left.size < right.size
}

fn identifier_precedes(left: PreReleaseIdentifier, right: PreReleaseIdentifier) -> Bool {
  claim result == identifier_is_lower(left, right) by {
    if is_numeric(left) and is_numeric(right) { numerals_sort_by_size_then_text(left, right) }
  }

  if is_digits(left) != is_digits(right) { return is_digits(left) }

  // A number may be too large for an Int. It has no leading zero, so the longer one is greater.
  if is_digits(left) and left.size != right.size { return left.size < right.size }
  left < right
}

// The rest is section 11 of Semantic Versioning 2.0.0, as the claims use it.

pub spec fn is_lower(a: Version, b: Version) -> Bool {
  if a.major != b.major { return a.major < b.major }
  if a.minor != b.minor { return a.minor < b.minor }
  if a.patch != b.patch { return a.patch < b.patch }
  if a.pre_release.size == 0 or b.pre_release.size == 0 { return a.pre_release.size > 0 }
  identifiers_are_lower(a.pre_release, b.pre_release)
}

pub spec fn identifiers_are_lower(a: [[u8]], b: [[u8]]) -> Bool {
  if b.size == 0 { return false }
  if a.size == 0 { return true }
  if a[0] == b[0] { identifiers_are_lower(a[1..], b[1..]) } else { identifier_is_lower(a[0], b[0]) }
}

spec fn identifier_is_lower(a: [u8], b: [u8]) -> Bool {
  if is_numeric(a) and is_numeric(b) { return value_of_digits(a, 10) < value_of_digits(b, 10) }
  if is_numeric(a) or is_numeric(b) { return is_numeric(a) }
  a.less(b)
}

pub spec fn is_numeric(identifier: [u8]) -> Bool {
  every byte in identifier { '0' <= byte <= '9' }
}
