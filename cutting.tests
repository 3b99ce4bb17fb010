// Examples of `cut_release`, by subject. cutting_model.tests tries it on generated changelogs.

const today = "2027-01-07"

// In these texts, " / " stands for a line ending.
fn cut(text: Str, channel: Str? = none, build: Str? = none, target: Str? = none) -> CutRelease {
  cut_release(text.replace(" / ", "\n"), today, channel, build, target)
}

fn decision(text: Str, channel: Str? = none, target: Str? = none) -> Text {
  release = cut(text, channel, target: target)
  "{release.version} by line {release.line_number}, {release.decided_by.kind}: "
    + release.decided_by.summary
}

// Puts these lines below an unreleased fix, so that they begin on line 4.
fn below_a_fix(lines: Str) -> Text { "## [Unreleased] / ### Fixed / - A / {lines} / ## [1.4.2]" }

const just_the_fix = "1.4.3 by line 3, fix: A"

// The new text

test "an ordinary release, which can't be cut twice" {
  before = """
    # Changelog

    ## [Unreleased]

    ### Fixed
    - Handle empty files

    ### Added
    - Add --json
      for scripts

    ## [1.4.2+ci.88] - 2026-11-30
    ### Notes
    - Old notes

    [unreleased]: https://example.org/app/compare/v1.4.2...HEAD
    [1.4.2+ci.88]: https://example.org/app/releases/v1.4.2

    """

  released = """
    # Changelog

    ## [Unreleased]

    ## [1.5.0] - 2027-01-07

    ### Fixed
    - Handle empty files

    ### Added
    - Add --json
      for scripts

    ## [1.4.2+ci.88] - 2026-11-30
    ### Notes
    - Old notes

    [unreleased]: https://example.org/app/compare/v1.5.0...HEAD
    [1.5.0]: https://example.org/app/compare/v1.4.2...v1.5.0
    [1.4.2+ci.88]: https://example.org/app/releases/v1.4.2

    """

  expect decision(before) == "1.5.0 by line 9, feature: Add --json"
  expect cut(before).text == released
  expect cut(released) fails Refusal.no_entries
}

test "a first release, with CRLF and no final line ending" {
  expect cut("## [Unreleased]\r\n### Added\r\n- First cut", "alpha", "ci.7") == CutRelease {
    version: Version.parse("0.1.0-alpha.1+ci.7"),
    decided_by: Entry { kind: :feature, summary: "First cut" },
    line_number: 3,
    text: "## [Unreleased]\r\n\r\n## [0.1.0-alpha.1+ci.7] - 2027-01-07\r\n### Added\r\n- First cut",
  }
}

test "a stale link after a byte order mark is moved, and the mark stays at the start" {
  text = "\u{feff}[Unreleased]: u/compare/v1.0.0...HEAD / ## [Unreleased] / ### Fixed / - A / "
    + "## [1.4.2]"
  released = """
    \u{feff}[Unreleased]: u/compare/v1.4.3+ci.7...HEAD
    [1.4.3+ci.7]: u/compare/v1.0.0...v1.4.3+ci.7
    ## [Unreleased]

    ## [1.4.3+ci.7] - 2027-01-07
    ### Fixed
    - A
    ## [1.4.2]
    """

  release = cut(text, build: "ci.7")
  expect release.version.text() == "1.4.3+ci.7" and release.line_number == 4
  expect release.text == released
}

// Which entries count

test "an indented line isn't an entry" {
  expect decision("## [Unreleased] / ### Fixed /   - B / - A / ## [1.4.2]")
    == "1.4.3 by line 4, fix: A"
}

test "a pre-release is promoted with nothing new, past a backport" {
  text = """
    ## [Unreleased]
    ## [1.4.3] - 2026-12-20
    ### Security
    - Escape file names
    ## [2.0.0-beta.2] - 2026-12-10
    ### Internal
    - Speed up the tests
    ## [2.0.0-beta.1] - 2026-12-01
    ### Removed
    - Drop --legacy
    ## [1.4.2] - 2026-11-30 [YANKED]
    """

  expect decision(text) == "2.0.0 by line 10, breaking: Drop --legacy"
  expect decision(text, "rc") == "2.0.0-rc.1 by line 10, breaking: Drop --legacy"
  expect cut(text, "beta") fails Refusal.no_entries
  expect cut(text, "alpha") fails Refusal.channel_goes_backward
}

test "old entries count only until they're released" {
  top = "## [Unreleased] / ### Internal / - Tidy / ## [1.5.0-rc.1] / ### Added / - Add --json"
  expect decision("{top} / ## [1.4.2]") == "1.5.0 by line 6, feature: Add --json"
  expect decision("{top} / ## [1.4.2]", "rc") == "1.5.0-rc.2 by line 6, feature: Add --json"
  expect cut("{top} / ## [1.5.0]") fails Refusal.only_internal
  expect decision("{top} / ## [1.5.0]", "dev") == "1.5.1-dev.1 by line 3, internal: Tidy"
}

test "a yanked heading counts" {
  expect decision(below_a_fix("## [2.0.0] [YANKED] / ### Removed / - B"))
    == "2.0.1 by line 3, fix: A"
  expect decision(below_a_fix("## [2.0.0-beta.1] [YANKED] / ### Removed / - B"))
    == "2.0.0 by line 6, breaking: B"
}

test "an entry that says None counts" {
  expect decision(below_a_fix("### Removed / - None")) == "2.0.0 by line 5, breaking: None"
}

test "pre-releases that differ only in build metadata both count" {
  text = "## [Unreleased] / ## [1.5.0-rc.1+a] / ### Fixed / - A / "
    + "## [1.5.0-rc.1+b] / ### Added / - B / ## [1.4.2]"
  expect decision(text) == "1.5.0 by line 7, feature: B"
  expect cut(text, "rc") fails Refusal.no_entries
}

test "a heading with the largest counter can be followed, but not continued" {
  text = "## [Unreleased] / ### Fixed / - A / ## [1.0.0-rc.9223372036854775807]"
  expect decision(text) == "1.0.0 by line 3, fix: A"
  expect cut(text, "rc") fails Refusal.number_too_large
  expect decision(text, "rc", "1.0.1") == "1.0.1-rc.1 by line 3, fix: A"
}

// Code blocks, comments and dividers

test "a marked entry is breaking, unless it's in a code block" {
  top = "## [Unreleased] / ### fixed / * Breaking out of a loop no longer leaks"
  example = "``` / ## [9.0.0] / - BREAKING: only an example"
  summary = "**BREAKING CHANGE:** exit with 2 on bad input"
  expect decision("{top} / {example} / ``` / + {summary} / ## [3.1.4]")
    == "4.0.0 by line 8, breaking: {summary}"
  expect decision("{top} / {example} / ``` / ## [3.1.4]")
    == "3.1.5 by line 3, fix: Breaking out of a loop no longer leaks"
  expect cut(
    "{top} / {example} / + {summary} / ## [3.1.4]"
  ) fails InvalidChangelog.unclosed_code_block(4)
}

test "a line that begins with inline code doesn't open a code block" {
  expect decision(below_a_fix("```a``` is gone: / - BREAKING: B / ```b``` replaces it"))
    == "2.0.0 by line 5, breaking: BREAKING: B"
}

test "a code block runs to a line of its own character that's at least as long" {
  closed = each(
    "~~~ / ## [9.0.0] / ~~~",
    "````md / ``` / ## [9.0.0] / ``` / ````",
    "~~~ / ## [9.0.0] / <!-- / ~~~~",
  )

  expect decision(below_a_fix(closed)) == just_the_fix
}

test "a code block that's never closed is refused" {
  expect cut(
    below_a_fix(each("~~~~ / ## [9.0.0] / ~~~", "~~~ / ~~~ sh", "``` / ~~~", "``` /  ```"))
  ) fails InvalidChangelog.unclosed_code_block(4)
}

test "a comment decides nothing, and is kept" {
  comment =
    each("<!-- / ### Removed / - Example / -->", "<!-- / ### Removed / - Example / ~~~ / -->")
  expect decision(below_a_fix(comment)) == just_the_fix
  expect cut(below_a_fix(comment)).text.contains(comment.replace(" / ", "\n"))
}

test "a comment can end on its first line, but has to end" {
  expect decision(below_a_fix("{each("<!-- note -->", "<!-->")} / ### Added / - B"))
    == "1.5.0 by line 6, feature: B"
  expect cut(below_a_fix("<!-- / - B")) fails InvalidChangelog.unclosed_comment(4)
}

test "a block only opens at the start of a line" {
  expect cut(below_a_fix("  ~~~ /   # 9.0.0 /   ~~~")) fails InvalidChangelog.bad_heading(5)
  expect decision(below_a_fix("See <!-- / ### Added / - B / -->")) == "1.5.0 by line 6, feature: B"
}

test "a divider or a comment is a group's text, and not an entry" {
  expect cut(
    below_a_fix("### Removed / {each("* * *", "<!-- none -->")}")
  ) fails InvalidChangelog.group_without_entry(4)
  expect cut("## [Unreleased] / - - - / ## [1.4.2]") fails Refusal.no_entries
}

// Faults, and which is reported first

test "a date is a real day, written as YYYY-MM-DD" {
  text = "## [Unreleased]\n### Fixed\n- A"
  expect cut_release(text, "2028-02-29").text.contains("## [0.0.1] - 2028-02-29\n")
  date = each("2100-02-29", "2027-04-31", "2027-13-01", "2027-01-00", "2027-1-7", "", "{today}\n")
  expect cut_release(text, date) fails InvalidChangelog.bad_date
}

test "a fault in the headings is refused, but an impossible date comes first" {
  (text, fault) = each(
    ("# Changelog\n- Something", InvalidChangelog.no_section),
    ("## [1.4.2]\n### Fixed\n- A", InvalidChangelog.bad_heading(1)),
    ("## [Unreleased]\n### Misc\n- A\n## [v1.4.2]", InvalidChangelog.bad_heading(4)),
    ("## [Unreleased]\n### Misc\n- A\n## 1.4.2", InvalidChangelog.bad_heading(4)),
    ("## [Unreleased]\n### Misc\n- A\n## [Unreleased]", InvalidChangelog.bad_heading(4)),
  )

  expect cut(text) fails InvalidChangelog(actual) and actual == fault
  expect cut_release(text, "2027-02-29") fails InvalidChangelog.bad_date
}

test "a fault in a section that counts is refused, even with a bad channel" {
  expect cut(
    "## [Unreleased] / ### Misc / - A / ## [1.4.2]",
    each(none, "a.b"),
  ) fails InvalidChangelog.unknown_group(2)

  top = "## [Unreleased] / ### Fixed / - A"
  expect cut("{top} / ## [1.5.0-rc.1] / - B") fails InvalidChangelog.entry_outside_group(5)
  expect cut(
    "{top} / ### Removed / {each("The old flag is gone.", "- ")} / ## [1.4.2]"
  ) fails InvalidChangelog.group_without_entry(4)
  expect decision("{top} / ### Removed /  / ## [1.4.2]") == "1.4.3 by line 3, fix: A"
}

test "a bad channel or bad build metadata is reported ahead of having nothing new" {
  expect cut("## [Unreleased] / ## [1.0.0-7] / ### Fixed / - A", "7") fails Refusal.bad_channel
  expect cut(
    "## [Unreleased] / ## [1.0.0-rc.1] / ### Fixed / - A",
    "rc",
    "a..b",
  ) fails Refusal.bad_build
}

// Misspelled headings

test "a misspelled heading of a version above the last is refused" {
  heading = each(
    "##[1.4.3]",
    " ## [1.4.3]",
    "# [2.0.0] - 2026-12-01",
    "# [2.0.0](https://example.org)",
    "# v2.0.0",
  )

  expect cut(below_a_fix(heading)) fails InvalidChangelog.bad_heading(4)
}

test "a misspelled group is refused" {
  heading = each("###Removed", "#### Breaking", "#### added", " ### Removed", "###\tRemoved")
  expect cut(below_a_fix("{heading} / - B")) fails InvalidChangelog.unknown_group(4)
}

test "a misspelled heading is a group's text, unless its version is above the last" {
  expect cut(
    below_a_fix("### Removed / {each("###Added", "##[1.4.1]")}")
  ) fails InvalidChangelog.group_without_entry(4)
  expect cut(below_a_fix("### Removed / ##[1.4.3]")) fails InvalidChangelog.bad_heading(5)
}

test "a version under three hashes is an unknown group, and not a misspelled heading" {
  expect cut(below_a_fix("### [2.0.0]")) fails InvalidChangelog.unknown_group(4)
  expect decision(below_a_fix("## [1.4.1] / ### [2.0.0]")) == just_the_fix
}

test "any other line that begins with a hash is only text" {
  text = each(
    "#### 1.4.2 follow-ups",
    "#123 is fixed too",
    "#### Upgrading to 2.0.0",
    "#### Security notes / - B",
    "## [1.4.1] / #### Removed / - B",
  )

  expect decision(below_a_fix(text)) == just_the_fix
}

// Warnings

test "a line that warns is refused if no entry is breaking, even with a bad channel" {
  warning = each(
    "- Breaking: B",
    "BREAKING CHANGE: B",
    "1. BREAKING: B",
    "- **api:** BREAKING B",
    "- [**breaking**] B",
    "- Breaking change: B",
    "#### Breaking changes / - B",
    "  - BREAKING: B",
  )

  expect cut(below_a_fix(warning), each(none, "a.b")) fails InvalidChangelog.unmarked_breaking(4)
}

test "a warning comes last among a changelog's faults" {
  expect cut(below_a_fix("- Breaking: B / ### Misc")) fails InvalidChangelog.unknown_group(5)
}

test "a warning under a pre-release counts" {
  expect cut(
    below_a_fix("## [1.5.0-rc.1] / ### Added / - Breaking: B")
  ) fails InvalidChangelog.unmarked_breaking(6)
}

test "other uses of the word, a heading, a comment and an old section don't warn" {
  harmless = each(
    "- Breaking out of a loop no longer leaks",
    "There are no breaking changes.",
    "### BREAKING",
    "<!-- BREAKING: B -->",
    "## [1.4.1] / ### Fixed / - Breaking: B",
    "## [1.4.3-rc.1] BREAKING",
  )

  expect decision(below_a_fix(harmless)) == just_the_fix
}

test "a warning is no fault if an entry is breaking" {
  expect decision(below_a_fix("- Breaking: B / ### Removed / - C"))
    == "2.0.0 by line 6, breaking: C"
}

test "the link that's added for a candidate can itself warn" {
  text = "## [Unreleased] / ### Fixed / - A / [Unreleased]: u/compare/v0.0.0...HEAD"
  candidate = cut(text, "rc", "non-breaking", "1.0.0").text
  expect cut(candidate, target: "1.0.0") fails InvalidChangelog.unmarked_breaking(7)
  expect cut(candidate.replace("+non-breaking]:", "]:"), target: "1.0.0").version.text() == "1.0.0"
}

test "a link only warns in a section that counts" {
  top = "## [Unreleased] / ### Fixed / - A"
  link = "[Unreleased]: u/compare/v0.9.3...HEAD"
  candidate = cut("{top} / {link}", "BREAKING", target: "1.0.0")
  expect candidate.version.text() == "1.0.0-BREAKING.1"
  expect cut(candidate.text, target: "1.0.0") fails InvalidChangelog.unmarked_breaking(6)

  above_stable = cut("{top} / ## [0.9.3] / {link}", "BREAKING", target: "1.0.0")
  expect decision(above_stable.text, target: "1.0.0") == "1.0.0 by line 5, fix: A"
}

// Targets

test "a target goes into the heading and the links, and can't be cut twice" {
  before = """
    ## [Unreleased]
    ### Changed
    - Declare the API stable

    ## [0.9.3] - 2026-11-30

    [Unreleased]: https://example.org/app/compare/v0.9.3...HEAD
    """

  released = """
    ## [Unreleased]

    ## [1.0.0] - 2027-01-07
    ### Changed
    - Declare the API stable

    ## [0.9.3] - 2026-11-30

    [Unreleased]: https://example.org/app/compare/v1.0.0...HEAD
    [1.0.0]: https://example.org/app/compare/v0.9.3...v1.0.0
    """

  expect decision(before, target: "1.0.0") == "1.0.0 by line 3, feature: Declare the API stable"
  expect cut(before, target: "1.0.0").text == released
  expect cut(released, target: each("1.0.0", "2.0.0")) fails Refusal.no_entries
}

test "a target is cut with a channel and build metadata" {
  release = cut("## [Unreleased] / ### Added / - A / ## [0.9.3]", "rc", "ci.7", "1.0.0")
  expect release.text.lines()[2] == "## [1.0.0-rc.1+ci.7] - 2027-01-07"
}

test "a misspelled target is reported after a fault in the changelog, and before having nothing new" {
  expect cut("## [Unreleased] / - A", target: "1.0") fails InvalidChangelog.entry_outside_group(2)
  expect cut(
    "## [Unreleased] / ## [1.0.0-rc.1] / ### Fixed / - A",
    "rc",
    target: "1.0",
  ) fails Refusal.bad_target
}

test "a target has to be above every heading, wherever it stands" {
  text = "## [Unreleased] / ### Fixed / - A / ## [1.4.3] / ## [2.0.0-beta.1] / ## [1.4.2]"
  expect cut(text, target: each("1.4.3", "1.4.4")) fails Refusal.target_not_above_last
}

test "a target can't hide a change that's only listed under a pre-release" {
  text = "## [Unreleased] / ### Fixed / - A / ## [1.5.0-rc.1] / ### Removed / - B / ## [1.4.2]"
  expect cut(text, target: each("1.5.0", "1.6.0")) fails Refusal.target_hides_change
}

test "a target only hides a change if there's a stable heading" {
  text = "## [Unreleased] / ### Added / - First"
  expect decision(text, target: "0.0.1") == "0.0.1 by line 3, feature: First"
  expect cut("{text} / ## [0.0.1]", target: "0.0.2") fails Refusal.target_hides_change
}

// Making a candidate final with a target

test "a candidate is made final under other numbers, but isn't continued with nothing new" {
  text = "## [Unreleased] / ## [0.10.0-rc.2] / ### Added / - Add --json / ## [0.9.3]"
  expect decision(text, target: "1.0.0") == "1.0.0 by line 4, feature: Add --json"
  expect cut(text, "rc", target: "1.0.0") fails Refusal.no_entries
}

test "candidates for a target that skips numbers can be continued and made final" {
  (group, target) = each(("Removed", "3.2.0"), ("Added", "1.5.1"))
  first = cut("## [Unreleased] / ### {group} / - A / ## [1.4.2]", "rc", target: target)
  expect first.version.text() == "{target}-rc.1"

  with_fix = first.text.replace("[Unreleased]", "[Unreleased] / ### Fixed / - B")
  second = cut(with_fix, "rc", target: target)
  expect second.version.text() == "{target}-rc.2"
  expect cut(second.text, target: target).version.text() == target
}

test "a candidate's target isn't remembered for its final release" {
  text = "## [Unreleased] / ## [3.2.0-rc.1] / ### Removed / - A / ## [1.4.2]"
  expect decision(text) == "4.0.0 by line 4, breaking: A"
}

test "a breaking candidate's target is refused if a stable heading is compatible with it" {
  top = "## [Unreleased] / ## [3.2.0-rc.1] / ### Removed / - A"
  below = each(" / ## [3.1.0]", " / ## [1.4.2] / ## [3.0.0]")
  expect cut(top + below, target: "3.2.0") fails Refusal.target_hides_change
}

test "a first candidate is made final with its target" {
  candidate = cut("## [Unreleased] / ### Removed / - First", "rc", target: "3.2.0")
  expect candidate.version.text() == "3.2.0-rc.1"
  expect decision(candidate.text, target: "3.2.0") == "3.2.0 by line 5, breaking: First"
  expect decision(candidate.text) == "4.0.0 by line 5, breaking: First"
  expect cut(candidate.text, target: "3.1.0") fails Refusal.target_not_above_last
}
