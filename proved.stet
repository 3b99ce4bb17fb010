// The harm that a wrong version would do downstream, and proofs that it never happens. These are
// worded without the rules that `next` follows. The package's users can't import this file.

must be proved

import ./bumper { BuildIdentifier, Entry, Refusal, Release, Version, cut_release, next }
import ./changelog_spec { has_unreleased_entry, is_heading_at, is_last_version }
import ./writing { release_reads_back }

// Whether a dependency on ^installed, such as ^1.4.2 or ^0.4.2, covers the other version's numbers.
spec fn is_compatible(installed: Version, other: Version) -> Bool {
  installed.major == other.major and (installed.major > 0 or installed.minor == other.minor)
}

spec fn is_stable_up_to(version: Version, last: Version) -> Bool {
  version.pre_release.is_empty() and not last.precedes(version)
}

// Nobody on an earlier stable version gets a breaking change by a routine upgrade, either from the
// release that has it or from any later one.
pub proof fn breaking_change_is_never_compatible(
  last: Version,
  entries: [Entry],
  channel: Str?,
  build: Str?,
  target: Str?,
  installed: Version,
  later: Version,
) {
  require is_stable_up_to(installed, last), any entry in entries { entry.kind == :breaking }
  claim if next(last, entries, channel, build, target) returns release
      and not later.precedes(release.version) {
    not is_compatible(installed, later)
  }
}

// Nobody who only takes patches gets a feature, either from the release that has it or from any
// later one.
pub proof fn feature_is_never_a_patch(
  last: Version,
  entries: [Entry],
  channel: Str?,
  build: Str?,
  target: Str?,
  installed: Version,
  later: Version,
) {
  require is_stable_up_to(installed, last), any entry in entries { entry.kind == :feature }
  claim if next(last, entries, channel, build, target) returns release
      and not later.precedes(release.version) {
    later.major != installed.major or later.minor != installed.minor
  }
}

// Unless a target asks for it, nobody misses a fix because it was numbered as something bigger.
pub proof fn fix_without_target_is_a_patch(
  last: Version,
  entries: [Entry],
  channel: Str?,
  build: Str?,
) {
  require every entry in entries { entry.kind is :fix | :internal }
  claim if next(last, entries, channel, build) returns release {
    release.version.major == last.major and release.version.minor == last.minor
  }
}

// Entries alone never make a project promise that it's stable. That takes a target.
pub proof fn major_zero_is_kept_without_target(
  last: Version,
  entries: [Entry],
  channel: Str?,
  build: Str?,
) {
  require last.major == 0
  claim if next(last, entries, channel, build) returns release { release.version.major == 0 }
}

// The last version's build metadata can't reach any part of the answer, or decide a refusal.
pub proof fn last_build_has_no_effect(
  last: Version,
  other_build: List<BuildIdentifier>,
  entries: [Entry],
  channel: Str?,
  build: Str?,
  target: Str?,
) {
  spec rebuilt = Version { ..last, build: other_build }
  claim if next(last, entries, channel, build, target) returns release {
    next(rebuilt, entries, channel, build, target) == release
  }

  claim if next(last, entries, channel, build, target) fails refusal {
    next(rebuilt, entries, channel, build, target) fails refusal
  }
}

// What was tried as a pre-release without a target can be released under the same numbers.
pub proof fn pre_release_can_be_made_final(
  last: Version,
  entries: [Entry],
  channel: Str,
  build: Str?,
) {
  require any entry in entries { entry.kind != :internal }
  claim if next(last, entries, channel, build) returns candidate {
    next(candidate.version, entries, none, build) returns release
      and release.version == Version { ..candidate.version, pre_release: [] }
  }
}

pub data Attempt { entries: List<Entry>, channel: Text, build: Text? }

// However many pre-releases are made or refused on the way, a final release that's given all of
// their entries is the one that would have been made without them. So no change is counted twice,
// and no version is skipped. If it would have been refused, it still is. No call has a target.
pub fn release_after_pre_releases(
  start: Version,
  attempts: [Attempt],
  all_entries: [Entry],
  build: Str?,
) -> Release fails Refusal {
  require every attempt in attempts {
    every entry in attempt.entries { all_entries.has(entry) }
  }

  claim if next(start, all_entries, none, build) returns direct { succeeds and result == direct }
  claim if next(start, all_entries, none, build) fails refusal { fails refusal }

  var last = start
  for attempt in attempts {
    invariant if next(start, all_entries, none, build) returns direct {
      next(last, all_entries, none, build) == direct
    }

    invariant if next(start, all_entries, none, build) fails refusal {
      next(last, all_entries, none, build) fails refusal
    }

    pre_release = next(last, attempt.entries, attempt.channel, attempt.build) catch _ { continue }
    last = pre_release.version
  }

  next(last, all_entries, none, build)
}

// Nobody on a stable version in the changelog gets the deciding entry as a smaller change than it
// is, either from the release that's cut or from any later one.
pub proof fn cut_release_hides_no_change(
  text: Str,
  date: Str,
  channel: Str?,
  build: Str?,
  target: Str?,
  index: Size,
  installed: Version,
  later: Version,
) {
  require is_heading_at(text.bytes.parts('\n'), index, installed), installed.pre_release.is_empty()

  claim if cut_release(text, date, channel, build, target) returns release
      and not later.precedes(release.version) {
    match release.decided_by.kind {
      :breaking => not is_compatible(installed, later)
      :feature => later.major != installed.major or later.minor != installed.minor
      :fix | :internal => true
    }
  }
}

// The new changelog has the release as its last version, and nothing unreleased. So a build that's
// run again, on any day and with any build metadata or target, can't release the same changes
// twice.
pub proof fn release_is_never_cut_twice(
  text: Str,
  date: Str,
  channel: Str?,
  build: Str?,
  target: Str?,
  later_date: Str,
  later_build: Str?,
  later_target: Str?,
) {
  claim if cut_release(text, date, channel, build, target) returns release {
    after = release.text.bytes.parts('\n')
    is_last_version(after, release.version) and not has_unreleased_entry(after)
  }

  claim if cut_release(text, date, channel, build, target) returns release {
    cut_release(release.text, later_date, channel, later_build, later_target) fails _
  }

  if cut_release(text, date, channel, build, target) returns release {
    release_reads_back(
      text.bytes.parts('\n'),
      release.text.bytes.parts('\n'),
      release.version,
      date,
    )
  }
}
