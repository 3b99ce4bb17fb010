// Cuts a release straight from a changelog's text.

part of bumper

// `line_number` is the deciding entry's line in the text that was given, counting from 1, and
// `text` is the new changelog.
pub data CutRelease { version: Version, decided_by: Entry, line_number: Int, text: Text }

// Works out the next release from a changelog, and writes it in under a date such as "2027-01-07".
// `channel`, `build` and `target` are as for `next`.
pub fn cut_release(
  text: Str,
  date: Str,
  channel: Str? = none,
  build: Str? = none,
  target: Str? = none,
) -> CutRelease fails InvalidChangelog | Refusal {
  spec before = text.bytes.parts('\n')

  claim if succeeds { is_above_headings(before, result.version) }
  claim if succeeds and target is some(numbers) { numbers_spelling(result.version) == numbers }
  claim if succeeds {
    is_only_release_added(before, result.text.bytes.parts('\n'), result.version, date)
  }

  // A breaking change that the changelog warns of never goes out as anything less.
  claim if succeeds and warns_in_section_that_counts(before) { result.decided_by.kind == :breaking }

  // With nothing unreleased, all that can be done is to take a pre-release off its channel.
  claim if succeeds and not has_unreleased_entry(before) {
    every last: Version {
      if is_last_version(before, last) {
        last.pre_release.size > 0 and if channel is some(name) { last.pre_release[0] != name }
      }
    }
  }

  if time.Date.parse(date) is none { fail InvalidChangelog.bad_date }

  lines = classify(text)
  outline = read_outline(lines)
  request = read_request(channel, build, target)

  // Old entries can make a pre-release final or change its channel, but can't continue it.
  if not outline.has_unreleased_entries and is_on_channel(outline.last, channel) {
    fail Refusal.no_entries
  }

  release =
    release_after(outline.last, :known(outline.last_stable), outline.changes.entries, request)

  // What was found in the lines is what the claims find in the text.
  proof {
    unreleased_is_read(lines, outline.unreleased_index)
    last_version_is_read(lines, outline.last, release.version)
    warning_is_read(lines, outline.last_stable)
  }

  CutRelease {
    version: release.version,
    decided_by: release.decided_by,
    line_number: outline.changes.line_numbers[release.entry_index],
    text: add_release(lines, outline.unreleased_index, release.version, date),
  }
}

fn is_on_channel(version: Version, channel: Str?) -> Bool {
  channel is some(name) and version.pre_release is [first, ..] and first == name
}
