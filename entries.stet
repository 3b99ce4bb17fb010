// Changelog entries, and which of them decides a release.

pub table Kind | severity: Int {
  breaking     | 3
  feature      | 2
  fix          | 1
  internal     | 0
}

pub data Entry { kind: Kind, summary: Text }

// Returns the position of the first entry of the most serious kind, or none if there are no
// entries.
pub fn find_deciding(entries: [Entry]) -> Size? {
  claim (result is none) == entries.is_empty()
  claim if result is some(index) { decides(entries, index) }

  if entries.is_empty() { return none }
  var best = 0
  for index, entry in entries {
    if entry.kind.severity > entries[best].kind.severity { best = index }
  }

  best
}

pub spec fn decides(entries: [Entry], index: Int) -> Bool {
  0 <= index < entries.size
    and entries[index].kind == most_serious_kind(entries)
    and every earlier in 0..index { entries[earlier].kind != entries[index].kind }
}

pub spec fn most_serious_kind(entries: [Entry]) -> Kind {
  if any entry in entries { entry.kind == :breaking } { return :breaking }
  if any entry in entries { entry.kind == :feature } { return :feature }
  if any entry in entries { entry.kind == :fix } { return :fix }
  :internal
}
