// Works out the next release's version from the last one and the new changelog entries.

pub module

must be proved
must not panic
must terminate

part cutting

import time
import ./changelog_spec {
  has_unreleased_entry, is_above_headings, is_last_version, warns_in_section_that_counts,
}
import ./entries { decides, find_deciding, most_serious_kind }
import ./lines { classify }
import ./reading { last_version_is_read, read_outline, unreleased_is_read, warning_is_read }
import ./version {
  first_fault, fits_identifier_grammar, identifiers_are_lower, is_digits, is_identifier, is_numeric,
  numbers_spelling, parse_build,
}
import ./writing { add_release, is_only_release_added }

pub type Version = version.Version
pub type Number = version.Number
pub type PreReleaseIdentifier = version.PreReleaseIdentifier
pub type BuildIdentifier = version.BuildIdentifier
pub type InvalidVersion = version.InvalidVersion
pub type Kind = entries.Kind
pub type Entry = entries.Entry
pub type InvalidChangelog = reading.InvalidChangelog

// `decided_by` is the first entry of the most serious kind, and `entry_index` is its position.
pub data Release { version: Version, decided_by: Entry, entry_index: Size }

pub type Refusal =
  | bad_channel
  | bad_build
  | bad_target
  | no_entries
  | only_internal
  | target_not_above_last
  | target_hides_change
  | number_too_large
  | channel_goes_backward

Refusal is Shown {
  fn text(self) -> Text {
    match self {
      :bad_channel =>
        "a channel must be one word of ASCII letters, digits or hyphens, and not just digits"
      :bad_build => InvalidVersion.bad_build.text()
      :bad_target =>
        "a target must be three numbers alone, as in 1.0.0, in ASCII digits with no leading zero, "
          + "and none can be more than {Int.max_value()}"
      :no_entries => "there are no changelog entries to release"
      :only_internal => "internal changes alone can only make a pre-release"
      :target_not_above_last => "that target wouldn't give a version above the last one"
      :target_hides_change =>
        "that target could send out a breaking change as a compatible upgrade, or a feature as a "
          + "patch"
      :number_too_large => "the next version would need a number above {Int.max_value()}"
      :channel_goes_backward => "starting that channel would give a version below the last one"
    }
  }
}

// Returns the release that follows `last`, given the changelog entries that are new since then.
// With a channel, such as "rc", it's a pre-release. `build` is its build metadata, without the +.
// With a target, such as "1.0.0", it has those numbers in place of the ones that the entries give.
pub fn next(
  last: Version,
  entries: [Entry],
  channel: Str? = none,
  build: Str? = none,
  target: Str? = none,
) -> Release fails Refusal {
  spec by_entries = due_numbers(last, most_serious_kind(entries))
  spec due = if target is some(text) { numbers_in(text) } else { by_entries }

  claim if succeeds { last.precedes(result.version) }
  claim if succeeds { has_numbers(result.version, due) }
  claim if succeeds and target is some(text) { numbers_spelling(result.version) == text }
  claim if succeeds {
    if channel is some(name) {
      result.version.pre_release == due_pre_release(last, due, name)
    } else {
      result.version.pre_release.is_empty()
    }
  }

  claim if succeeds {
    if build is some(dotted) {
      result.version.build.join(".") == dotted and result.version.build.size > 0
    } else {
      result.version.build.is_empty()
    }
  }

  claim if succeeds {
    decides(entries, result.entry_index) and result.decided_by == entries[result.entry_index]
  }

  // These are all the reasons for a refusal, in the order that they're reported.
  claim if channel is some(name) and (not fits_identifier_grammar(name) or is_numeric(name)) {
    fails :bad_channel
  } else if build is some(dotted)
      and any part in dotted.bytes.parts('.') { not fits_identifier_grammar(part) } {
    fails :bad_build
  } else if target is some(text) and not is_numbers_alone(text) {
    fails :bad_target
  } else if entries.is_empty() {
    fails :no_entries
  } else if channel is none and every entry in entries { entry.kind == :internal } {
    fails :only_internal
  } else if target is not none and are_lower(due, due_numbers(last, :fix)) {
    fails :target_not_above_last
  } else if target is not none and are_lower(due, by_entries) {
    fails :target_hides_change
  } else if is_too_large(due) {
    fails :number_too_large
  } else if channel is some(name) and due_counter(last, due, name) > Int.max_value() {
    fails :number_too_large
  } else if channel is some(name)
      and has_numbers(last, due)
      and not identifiers_are_lower(last.pre_release, due_pre_release(last, due, name)) {
    fails :channel_goes_backward
  } else {
    succeeds
  }

  release_after(last, :unknown, entries, read_request(channel, build, target))
}

// The optional arguments of `next` and `cut_release`, once their spelling has been checked.
type Request { channel: Str?, build: List<BuildIdentifier>, target: Version? }
  where if channel is some(name) { is_channel(name) }

// Without `inline`, passing the Request back makes `next` a little slower.
inline fn read_request(channel: Str?, build: Str?, target: Str?) -> Request fails Refusal {
  if channel is some(name) and not is_channel(name) { fail :bad_channel }

  Request {
    channel,
    build: if build is some(dotted) { parse_build(dotted) else fail :bad_build } else { [] },
    target: if target is some(text) { parse_target(text) } else { none },
  }
}

// A changelog shows its last stable version, or that there isn't one. `next` isn't told.
type LastStable = known(read Version?) | unknown

fn release_after(
  last: Version,
  last_stable: LastStable,
  entries: [Entry],
  take request: Request,
) -> Release fails Refusal {
  claim if succeeds { result.entry_index < entries.size }

  Request { channel, build, target } = take request
  entry_index = find_deciding(entries) else fail :no_entries
  decided_by = entries[entry_index]
  if decided_by.kind == :internal and channel is none { fail :only_internal }

  var version = choose_numbers(last, last_stable, decided_by.kind, target)
  if channel is some(name) { version.pre_release = pre_release_after(last, version, name) }
  version.build = build
  Release { version, decided_by, entry_index }
}

// Returns the stable version that has the release's three numbers.
fn choose_numbers(
  last: Version,
  last_stable: LastStable,
  kind: Kind,
  take target: Version?,
) -> Version fails Refusal {
  numbers = take target else return raise(last, place_to_raise(kind, last.major))
  if not last.precedes(numbers) { fail :target_not_above_last }

  is_too_small_a_step = match last_stable {
    :known(some(stable)) => hides_change(stable, numbers, kind)
    :known(none) => false

    // Someone may be on any stable version up to the last one, such as 3.1.0 below 3.2.0-rc.1.
    :unknown => hides_change(last, numbers, kind)
  }

  if is_too_small_a_step { fail :target_hides_change }
  numbers
}

// Returns the identifiers of the channel's next pre-release under these numbers.
fn pre_release_after(last: Version, numbers: Version, channel: Str) -> List<PreReleaseIdentifier>
    fails Refusal {
  require is_channel(channel)

  counter = if numbers.has_same_numbers(last) {
    next_counter(last.pre_release, channel)
  } else {
    first_counter
  }

  // allow(slow-guard): a counter has at most 19 digits.
  [channel, "{counter}"]
}

type Place = major | minor | patch

table place_to_raise(kind: Kind, major: Number) -> Place {
  :breaking         | 0 => :minor
  :breaking         | _ => :major
  :feature          | _ => :minor
  :fix or :internal | _ => :patch
}

// Returns the stable version that a change in this place leads to.
fn raise(last: Version, place: Place) -> Version fails Refusal {
  Version { major, minor, patch, .. } = last
  if is_already_raised(last, place) { return Version { major, minor, patch } }

  match place {
    :major => Version { major: increment(major), minor: 0, patch: 0 }
    :minor => Version { major, minor: increment(minor), patch: 0 }
    :patch => Version { major, minor, patch: increment(patch) }
  }
}

// A pre-release comes before its own numbers, so 1.3.0-rc.1 has room for a feature but not for a
// breaking change.
fn is_already_raised(last: Version, place: Place) -> Bool {
  last.is_pre_release() and match place {
    :major => last.minor == 0 and last.patch == 0
    :minor => last.patch == 0
    :patch => true
  }
}

fn parse_target(text: Str) -> Version fails Refusal {
  claim if is_numbers_alone(text) { succeeds } else { fails :bad_target }
  claim if succeeds {
    has_numbers(result, numbers_in(text)) and numbers_spelling(result) == text
  }

  claim if succeeds { result.pre_release.size == 0 }

  target = Version.parse(text) catch _ { fail :bad_target }
  if target.is_pre_release() or not target.build.is_empty() { fail :bad_target }
  target
}

// Whether a target above `earlier` is too small a step from it for this kind of change. It isn't
// compared with what `raise` returns, since that can overflow where the target is fine.
fn hides_change(earlier: Version, target: Version, kind: Kind) -> Bool {
  place = place_to_raise(kind, earlier.major)
  not is_already_raised(earlier, place) and match place {
    :major => target.major == earlier.major
    :minor => target.major == earlier.major and target.minor == earlier.minor
    :patch => false
  }
}

const first_counter = 1

// Digits alone would be read as a counter.
fn is_channel(name: Str) -> Bool { is_identifier(name) and not is_digits(name) }

// Returns the channel's counter for a pre-release that has the same numbers as the last one.
fn next_counter(last: [PreReleaseIdentifier], channel: Str) -> Number fails Refusal {
  match last {
    [name, counter, ..] if name == channel => {
      // A word sorts above every counter, so nothing on the channel rc can follow rc.final.
      if not is_digits(counter) { fail :channel_goes_backward }
      increment(counter.bytes.parse_digits(10) else fail :number_too_large)
    }
    [name, ..] if not is_digits(name) and channel < name => fail :channel_goes_backward
    else => first_counter
  }
}

fn increment(number: Number) -> Number fails Refusal {
  number.checked_add(1) else fail :number_too_large
}

// The claims on `next` use the definitions below, which are kept apart from the code on purpose.

spec data Numbers { major: Int, minor: Int, patch: Int }

// The lowest stable version above `last` that has zeros after the place that this kind raises.
spec fn due_numbers(last: Version, kind: Kind) -> Numbers {
  step = if last.pre_release.size == 0 { 1 } else { 0 }
  if kind == :breaking and last.major >= 1 {
    Numbers { major: last.major + min(1, step + last.minor + last.patch), minor: 0, patch: 0 }
  } else if kind == :breaking or kind == :feature {
    Numbers { major: last.major, minor: last.minor + min(1, step + last.patch), patch: 0 }
  } else {
    Numbers { major: last.major, minor: last.minor, patch: last.patch + step }
  }
}

spec fn is_numbers_alone(text: [u8]) -> Bool {
  first_fault(text) is none and not text.has('-') and not text.has('+')
}

// A misspelled target is refused, so the zeros that it gets here are never used.
spec fn numbers_in(target: [u8]) -> Numbers {
  [major, minor, patch] = target.parts('.') else return Numbers { major: 0, minor: 0, patch: 0 }
  Numbers {
    major: value_of_digits(major, 10),
    minor: value_of_digits(minor, 10),
    patch: value_of_digits(patch, 10),
  }
}

spec fn are_lower(a: Numbers, b: Numbers) -> Bool {
  if a.major != b.major { return a.major < b.major }
  if a.minor != b.minor { a.minor < b.minor } else { a.patch < b.patch }
}

spec fn due_pre_release(last: Version, due: Numbers, channel: [u8]) -> [[u8]] {
  [channel, decimal(due_counter(last, due, channel))]
}

spec fn due_counter(last: Version, due: Numbers, channel: [u8]) -> Int {
  previous = last.pre_release
  is_continued = has_numbers(last, due)
    and previous.size >= 2
    and previous[0] == channel
    and is_numeric(previous[1])
  if is_continued { value_of_digits(previous[1], 10) + 1 } else { 1 }
}

spec fn has_numbers(version: Version, numbers: Numbers) -> Bool {
  version.major == numbers.major
    and version.minor == numbers.minor
    and version.patch == numbers.patch
}

spec fn is_too_large(numbers: Numbers) -> Bool {
  max(numbers.major, max(numbers.minor, numbers.patch)) > Int.max_value()
}
