// The proof that precedence is a strict order in which only build metadata can tie.

part of version

pub proof fn build_is_ignored(
  a: Version,
  b: Version,
  a_build: List<BuildIdentifier>,
  b_build: List<BuildIdentifier>,
) {
  claim Version { ..a, build: a_build }.precedes(Version { ..b, build: b_build }) == a.precedes(b)
}

pub proof fn precedence_is_transitive(a: Version, b: Version, c: Version) {
  require a.precedes(b), b.precedes(c)
  claim a.precedes(c)

  identifier_order_is_transitive(a.pre_release, b.pre_release, c.pre_release)
}

pub proof fn exactly_one_comes_first(a: Version, b: Version) {
  claim if Version { ..a, build: b.build } == b {
    not a.precedes(b)
  } else {
    a.precedes(b) != b.precedes(a)
  }

  identifier_order_is_total(a.pre_release, b.pre_release)
}

// What's above a version is above every lower one too.
pub proof fn lower_is_below_the_rest(low: Version, high: Version) {
  require is_lower(low, high)
  claim every other: Version {
    if is_lower(high, other) { is_lower(low, other) }
  } by {
    if is_lower(high, other) { precedence_is_transitive(low, high, other) }
  }
}

// What's above the last version is above everything that the last version isn't below.
pub proof fn not_above_is_below(other: Version, last: Version, next: Version) {
  require is_lower(last, next)
  claim is_lower(last, other) or is_lower(other, next)

  identifier_order_is_total(other.pre_release, last.pre_release)
  identifier_order_is_transitive(other.pre_release, last.pre_release, next.pre_release)
}

proof fn identifier_order_is_transitive(a: [[u8]], b: [[u8]], c: [[u8]]) {
  decreases a.size
  claim if identifiers_are_lower(a, b) and identifiers_are_lower(b, c) {
    identifiers_are_lower(a, c)
  }

  if a.size > 0 and b.size > 0 and c.size > 0 {
    identifier_order_is_transitive(a[1..], b[1..], c[1..])
  }
}

proof fn identifier_order_is_total(a: [[u8]], b: [[u8]]) {
  require every identifier in a { fits_pre_release_grammar(identifier) }
  require every identifier in b { fits_pre_release_grammar(identifier) }
  decreases a.size
  claim if a == b {
    not identifiers_are_lower(a, b)
  } else {
    identifiers_are_lower(a, b) != identifiers_are_lower(b, a)
  }

  if a.size > 0 and b.size > 0 {
    one_decimal(a[0])
    one_decimal(b[0])
    identifier_order_is_total(a[1..], b[1..])
  }
}

proof fn numerals_sort_by_size_then_text(a: [u8], b: [u8]) {
  require is_numeric(a), fits_pre_release_grammar(a), is_numeric(b), fits_pre_release_grammar(b)
  claim (value_of_digits(a, 10) < value_of_digits(b, 10))
    == if a.size == b.size { a.less(b) } else { a.size < b.size }

  // With no leading zeros, each numeral is the way that its own value prints.
  one_decimal(a)
  one_decimal(b)  // The prover can do without this, but the argument rests on both numerals.
  decimals_sort_by_size_then_text(value_of_digits(a, 10), value_of_digits(b, 10))
  decimals_sort_by_size_then_text(value_of_digits(b, 10), value_of_digits(a, 10))
}

proof fn decimals_sort_by_size_then_text(low: Int, high: Int) {
  require 0 <= low, 0 <= high
  decreases high
  claim if low < high { decimal(low).size <= decimal(high).size }
  claim if low < high and decimal(low).size == decimal(high).size {
    decimal(low).less(decimal(high))
  }

  if 10 <= low < high { decimals_sort_by_size_then_text(low / 10, high / 10) }
}
