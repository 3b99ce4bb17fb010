const today = "2027-01-07"

// In these texts, " / " stands for a line ending.
fn cut(text: Str, channel: Str? = none, build: Str? = none) -> CutRelease {
  cut_release(text.replace(" / ", "\n"), today, channel, build)
}

fn decision(text: Str, channel: Str? = none) -> Text {
  release = cut(text, channel)
  "{release.version} by line {release.line_number}, {release.decided_by.kind}: "
    + release.decided_by.summary
}

test "an ordinary release, which can't be cut twice" {
  before = """
    # Changelog

    ## [Unreleased]

    ### Fixed
    - Handle empty files

    ### Added
    - Add --json
      for scripts

    ## [1.4.2+ci.88] - 2026-11-30
    ### Notes
    - Old notes

    [unreleased]: https://example.org/app/compare/v1.4.2...HEAD
    [1.4.2+ci.88]: https://example.org/app/releases/v1.4.2

    """

  released = """
    # Changelog

    ## [Unreleased]

    ## [1.5.0] - 2027-01-07

    ### Fixed
    - Handle empty files

    ### Added
    - Add --json
      for scripts

    ## [1.4.2+ci.88] - 2026-11-30
    ### Notes
    - Old notes

    [unreleased]: https://example.org/app/compare/v1.5.0...HEAD
    [1.5.0]: https://example.org/app/compare/v1.4.2...v1.5.0
    [1.4.2+ci.88]: https://example.org/app/releases/v1.4.2

    """

  expect decision(before) == "1.5.0 by line 9, feature: Add --json"
  expect cut(before).text == released
  expect cut(released) fails Refusal.no_entries
}

test "a pre-release is promoted with nothing new, past a backport" {
  text = """
    ## [Unreleased]
    ## [1.4.3] - 2026-12-20
    ### Security
    - Escape file names
    ## [2.0.0-beta.2] - 2026-12-10
    ### Internal
    - Speed up the tests
    ## [2.0.0-beta.1] - 2026-12-01
    ### Removed
    - Drop --legacy
    ## [1.4.2] - 2026-11-30 [YANKED]
    """

  expect decision(text) == "2.0.0 by line 10, breaking: Drop --legacy"
  expect decision(text, "rc") == "2.0.0-rc.1 by line 10, breaking: Drop --legacy"
  expect cut(text, "beta") fails Refusal.no_entries
  expect cut(text, "alpha") fails Refusal.channel_goes_backward
}

test "old entries count only until they're released" {
  top = "## [Unreleased] / ### Internal / - Tidy / ## [1.5.0-rc.1] / ### Added / - Add --json"
  expect decision("{top} / ## [1.4.2]") == "1.5.0 by line 6, feature: Add --json"
  expect decision("{top} / ## [1.4.2]", "rc") == "1.5.0-rc.2 by line 6, feature: Add --json"
  expect cut("{top} / ## [1.5.0]") fails Refusal.only_internal
  expect decision("{top} / ## [1.5.0]", "dev") == "1.5.1-dev.1 by line 3, internal: Tidy"
}

test "a marked entry is breaking, unless it's in a code block" {
  top = "## [Unreleased] / ### fixed / * Breaking out of a loop no longer leaks"
  example = "``` / ## [9.0.0] / - BREAKING: only an example"
  summary = "**BREAKING CHANGE:** exit with 2 on bad input"
  expect decision("{top} / {example} / ``` / + {summary} / ## [3.1.4]")
    == "4.0.0 by line 8, breaking: {summary}"
  expect decision("{top} / {example} / ``` / ## [3.1.4]")
    == "3.1.5 by line 3, fix: Breaking out of a loop no longer leaks"
  expect cut(
    "{top} / {example} / + {summary} / ## [3.1.4]"
  ) fails InvalidChangelog.unclosed_code_block(4)
}

test "a first release, with CRLF and no final line ending" {
  expect cut("## [Unreleased]\r\n### Added\r\n- First cut", "alpha", "ci.7") == CutRelease {
    version: Version.parse("0.1.0-alpha.1+ci.7"),
    decided_by: Entry { kind: :feature, summary: "First cut" },
    line_number: 3,
    text: "## [Unreleased]\r\n\r\n## [0.1.0-alpha.1+ci.7] - 2027-01-07\r\n### Added\r\n- First cut",
  }
}

test "a fault in the headings is refused, but an impossible date comes first" {
  (text, fault) = each(
    ("# Changelog\n- Something", InvalidChangelog.no_section),
    ("## [1.4.2]\n### Fixed\n- A", InvalidChangelog.bad_heading(1)),
    ("## [Unreleased]\n### Misc\n- A\n## [v1.4.2]", InvalidChangelog.bad_heading(4)),
    ("## [Unreleased]\n### Misc\n- A\n## 1.4.2", InvalidChangelog.bad_heading(4)),
    ("## [Unreleased]\n### Misc\n- A\n## [Unreleased]", InvalidChangelog.bad_heading(4)),
  )

  expect cut(text) fails InvalidChangelog(actual) and actual == fault
  expect cut_release(text, "2027-02-29") fails InvalidChangelog.bad_date
}

test "a fault in a section that counts is refused, even with a bad channel" {
  expect cut(
    "## [Unreleased] / ### Misc / - A / ## [1.4.2]",
    each(none, "a.b"),
  ) fails InvalidChangelog.unknown_group(2)

  top = "## [Unreleased] / ### Fixed / - A"
  expect cut("{top} / ## [1.5.0-rc.1] / - B") fails InvalidChangelog.entry_outside_group(5)
  expect cut(
    "{top} / ### Removed / {each("The old flag is gone.", "- ")} / ## [1.4.2]"
  ) fails InvalidChangelog.group_without_entry(4)
  expect decision("{top} / ### Removed /  / ## [1.4.2]") == "1.4.3 by line 3, fix: A"
}

test "a date is a real day, written as YYYY-MM-DD" {
  text = "## [Unreleased]\n### Fixed\n- A"
  expect cut_release(text, "2028-02-29").text.contains("## [0.0.1] - 2028-02-29\n")
  date = each("2100-02-29", "2027-04-31", "2027-13-01", "2027-01-00", "2027-1-7", "", "{today}\n")
  expect cut_release(text, date) fails InvalidChangelog.bad_date
}

test "a bad channel or bad build metadata is reported ahead of having nothing new" {
  expect cut("## [Unreleased] / ## [1.0.0-7] / ### Fixed / - A", "7") fails Refusal.bad_channel
  expect cut(
    "## [Unreleased] / ## [1.0.0-rc.1] / ### Fixed / - A",
    "rc",
    "a..b",
  ) fails Refusal.bad_build
}

test "an indented line decides nothing" {
  expect decision("## [Unreleased] / ### Fixed / - A /   - BREAKING: B / ## [1.4.2]")
    == "1.4.3 by line 3, fix: A"
}
