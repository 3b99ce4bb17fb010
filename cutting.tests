const today = "2027-01-07"

// In these texts, " / " stands for a line ending.
fn cut(text: Str, channel: Str? = none, build: Str? = none, target: Str? = none) -> CutRelease {
  cut_release(text.replace(" / ", "\n"), today, channel, build, target)
}

fn decision(text: Str, channel: Str? = none, target: Str? = none) -> Text {
  release = cut(text, channel, target: target)
  "{release.version} by line {release.line_number}, {release.decided_by.kind}: "
    + release.decided_by.summary
}

// Puts these lines below an unreleased fix, so that they begin on line 4.
fn below_a_fix(lines: Str) -> Text { "## [Unreleased] / ### Fixed / - A / {lines} / ## [1.4.2]" }

const just_the_fix = "1.4.3 by line 3, fix: A"

test "an ordinary release, which can't be cut twice" {
  before = """
    # Changelog

    ## [Unreleased]

    ### Fixed
    - Handle empty files

    ### Added
    - Add --json
      for scripts

    ## [1.4.2+ci.88] - 2026-11-30
    ### Notes
    - Old notes

    [unreleased]: https://example.org/app/compare/v1.4.2...HEAD
    [1.4.2+ci.88]: https://example.org/app/releases/v1.4.2

    """

  released = """
    # Changelog

    ## [Unreleased]

    ## [1.5.0] - 2027-01-07

    ### Fixed
    - Handle empty files

    ### Added
    - Add --json
      for scripts

    ## [1.4.2+ci.88] - 2026-11-30
    ### Notes
    - Old notes

    [unreleased]: https://example.org/app/compare/v1.5.0...HEAD
    [1.5.0]: https://example.org/app/compare/v1.4.2...v1.5.0
    [1.4.2+ci.88]: https://example.org/app/releases/v1.4.2

    """

  expect decision(before) == "1.5.0 by line 9, feature: Add --json"
  expect cut(before).text == released
  expect cut(released) fails Refusal.no_entries
}

test "a pre-release is promoted with nothing new, past a backport" {
  text = """
    ## [Unreleased]
    ## [1.4.3] - 2026-12-20
    ### Security
    - Escape file names
    ## [2.0.0-beta.2] - 2026-12-10
    ### Internal
    - Speed up the tests
    ## [2.0.0-beta.1] - 2026-12-01
    ### Removed
    - Drop --legacy
    ## [1.4.2] - 2026-11-30 [YANKED]
    """

  expect decision(text) == "2.0.0 by line 10, breaking: Drop --legacy"
  expect decision(text, "rc") == "2.0.0-rc.1 by line 10, breaking: Drop --legacy"
  expect cut(text, "beta") fails Refusal.no_entries
  expect cut(text, "alpha") fails Refusal.channel_goes_backward
}

test "old entries count only until they're released" {
  top = "## [Unreleased] / ### Internal / - Tidy / ## [1.5.0-rc.1] / ### Added / - Add --json"
  expect decision("{top} / ## [1.4.2]") == "1.5.0 by line 6, feature: Add --json"
  expect decision("{top} / ## [1.4.2]", "rc") == "1.5.0-rc.2 by line 6, feature: Add --json"
  expect cut("{top} / ## [1.5.0]") fails Refusal.only_internal
  expect decision("{top} / ## [1.5.0]", "dev") == "1.5.1-dev.1 by line 3, internal: Tidy"
}

test "a marked entry is breaking, unless it's in a code block" {
  top = "## [Unreleased] / ### fixed / * Breaking out of a loop no longer leaks"
  example = "``` / ## [9.0.0] / - BREAKING: only an example"
  summary = "**BREAKING CHANGE:** exit with 2 on bad input"
  expect decision("{top} / {example} / ``` / + {summary} / ## [3.1.4]")
    == "4.0.0 by line 8, breaking: {summary}"
  expect decision("{top} / {example} / ``` / ## [3.1.4]")
    == "3.1.5 by line 3, fix: Breaking out of a loop no longer leaks"
  expect cut(
    "{top} / {example} / + {summary} / ## [3.1.4]"
  ) fails InvalidChangelog.unclosed_code_block(4)
}

test "a line that begins with inline code doesn't open a code block" {
  expect decision(below_a_fix("```a``` is gone: / - BREAKING: B / ```b``` replaces it"))
    == "2.0.0 by line 5, breaking: BREAKING: B"
}

test "a code block runs to a line of its own character that's at least as long" {
  closed = each(
    "~~~ / ## [9.0.0] / ~~~",
    "````md / ``` / ## [9.0.0] / ``` / ````",
    "~~~ / ## [9.0.0] / <!-- / ~~~~",
  )

  expect decision(below_a_fix(closed)) == just_the_fix
}

test "a code block that's never closed is refused" {
  expect cut(
    below_a_fix(each("~~~~ / ## [9.0.0] / ~~~", "~~~ / ~~~ sh", "``` / ~~~", "``` /  ```"))
  ) fails InvalidChangelog.unclosed_code_block(4)
}

test "a comment decides nothing, and is kept" {
  comment =
    each("<!-- / ### Removed / - Example / -->", "<!-- / ### Removed / - Example / ~~~ / -->")
  expect decision(below_a_fix(comment)) == just_the_fix
  expect cut(below_a_fix(comment)).text.contains(comment.replace(" / ", "\n"))
}

test "a comment can end on its first line, but has to end" {
  expect decision(below_a_fix("{each("<!-- note -->", "<!-->")} / ### Added / - B"))
    == "1.5.0 by line 6, feature: B"
  expect cut(below_a_fix("<!-- / - B")) fails InvalidChangelog.unclosed_comment(4)
}

test "a divider or a comment is a group's text, and not an entry" {
  expect cut(
    below_a_fix("### Removed / {each("* * *", "<!-- none -->")}")
  ) fails InvalidChangelog.group_without_entry(4)
  expect cut("## [Unreleased] / - - - / ## [1.4.2]") fails Refusal.no_entries
}

test "a first release, with CRLF and no final line ending" {
  expect cut("## [Unreleased]\r\n### Added\r\n- First cut", "alpha", "ci.7") == CutRelease {
    version: Version.parse("0.1.0-alpha.1+ci.7"),
    decided_by: Entry { kind: :feature, summary: "First cut" },
    line_number: 3,
    text: "## [Unreleased]\r\n\r\n## [0.1.0-alpha.1+ci.7] - 2027-01-07\r\n### Added\r\n- First cut",
  }
}

test "a fault in the headings is refused, but an impossible date comes first" {
  (text, fault) = each(
    ("# Changelog\n- Something", InvalidChangelog.no_section),
    ("## [1.4.2]\n### Fixed\n- A", InvalidChangelog.bad_heading(1)),
    ("## [Unreleased]\n### Misc\n- A\n## [v1.4.2]", InvalidChangelog.bad_heading(4)),
    ("## [Unreleased]\n### Misc\n- A\n## 1.4.2", InvalidChangelog.bad_heading(4)),
    ("## [Unreleased]\n### Misc\n- A\n## [Unreleased]", InvalidChangelog.bad_heading(4)),
  )

  expect cut(text) fails InvalidChangelog(actual) and actual == fault
  expect cut_release(text, "2027-02-29") fails InvalidChangelog.bad_date
}

test "a fault in a section that counts is refused, even with a bad channel" {
  expect cut(
    "## [Unreleased] / ### Misc / - A / ## [1.4.2]",
    each(none, "a.b"),
  ) fails InvalidChangelog.unknown_group(2)

  top = "## [Unreleased] / ### Fixed / - A"
  expect cut("{top} / ## [1.5.0-rc.1] / - B") fails InvalidChangelog.entry_outside_group(5)
  expect cut(
    "{top} / ### Removed / {each("The old flag is gone.", "- ")} / ## [1.4.2]"
  ) fails InvalidChangelog.group_without_entry(4)
  expect decision("{top} / ### Removed /  / ## [1.4.2]") == "1.4.3 by line 3, fix: A"
}

test "a date is a real day, written as YYYY-MM-DD" {
  text = "## [Unreleased]\n### Fixed\n- A"
  expect cut_release(text, "2028-02-29").text.contains("## [0.0.1] - 2028-02-29\n")
  date = each("2100-02-29", "2027-04-31", "2027-13-01", "2027-01-00", "2027-1-7", "", "{today}\n")
  expect cut_release(text, date) fails InvalidChangelog.bad_date
}

test "a bad channel or bad build metadata is reported ahead of having nothing new" {
  expect cut("## [Unreleased] / ## [1.0.0-7] / ### Fixed / - A", "7") fails Refusal.bad_channel
  expect cut(
    "## [Unreleased] / ## [1.0.0-rc.1] / ### Fixed / - A",
    "rc",
    "a..b",
  ) fails Refusal.bad_build
}

test "an indented line isn't an entry" {
  expect decision("## [Unreleased] / ### Fixed /   - B / - A / ## [1.4.2]")
    == "1.4.3 by line 4, fix: A"
}

test "a line that warns is refused if no entry is breaking, even with a bad channel" {
  warning = each(
    "- Breaking: B",
    "BREAKING CHANGE: B",
    "1. BREAKING: B",
    "- **api:** BREAKING B",
    "- [**breaking**] B",
    "- Breaking change: B",
    "#### Breaking changes / - B",
    "  - BREAKING: B",
  )

  expect cut(below_a_fix(warning), each(none, "a.b")) fails InvalidChangelog.unmarked_breaking(4)
}

test "a warning comes last among a changelog's faults" {
  expect cut(below_a_fix("- Breaking: B / ### Misc")) fails InvalidChangelog.unknown_group(5)
}

test "a warning under a pre-release counts" {
  expect cut(
    below_a_fix("## [1.5.0-rc.1] / ### Added / - Breaking: B")
  ) fails InvalidChangelog.unmarked_breaking(6)
}

test "other uses of the word, a heading, a comment and an old section don't warn" {
  harmless = each(
    "- Breaking out of a loop no longer leaks",
    "There are no breaking changes.",
    "### BREAKING",
    "<!-- BREAKING: B -->",
    "## [1.4.1] / ### Fixed / - Breaking: B",
    "## [1.4.3-rc.1] BREAKING",
  )

  expect decision(below_a_fix(harmless)) == just_the_fix
}

test "a warning is no fault if an entry is breaking" {
  expect decision(below_a_fix("- Breaking: B / ### Removed / - C"))
    == "2.0.0 by line 6, breaking: C"
}

test "a misspelled heading of a version above the last is refused" {
  heading = each(
    "##[1.4.3]",
    " ## [1.4.3]",
    "# [2.0.0] - 2026-12-01",
    "# [2.0.0](https://example.org)",
    "# v2.0.0",
  )

  expect cut(below_a_fix(heading)) fails InvalidChangelog.bad_heading(4)
}

test "a misspelled group is refused" {
  heading = each("###Removed", "#### Breaking", "#### added", " ### Removed", "###\tRemoved")
  expect cut(below_a_fix("{heading} / - B")) fails InvalidChangelog.unknown_group(4)
}

test "any other line that begins with a hash is only text" {
  text = each(
    "#### 1.4.2 follow-ups",
    "#123 is fixed too",
    "#### Upgrading to 2.0.0",
    "#### Security notes / - B",
    "## [1.4.1] / #### Removed / - B",
  )

  expect decision(below_a_fix(text)) == just_the_fix
}

test "a target goes into the heading and the links, and can't be cut twice" {
  before = """
    ## [Unreleased]
    ### Changed
    - Declare the API stable

    ## [0.9.3] - 2026-11-30

    [Unreleased]: https://example.org/app/compare/v0.9.3...HEAD
    """

  released = """
    ## [Unreleased]

    ## [1.0.0] - 2027-01-07
    ### Changed
    - Declare the API stable

    ## [0.9.3] - 2026-11-30

    [Unreleased]: https://example.org/app/compare/v1.0.0...HEAD
    [1.0.0]: https://example.org/app/compare/v0.9.3...v1.0.0
    """

  expect decision(before, target: "1.0.0") == "1.0.0 by line 3, feature: Declare the API stable"
  expect cut(before, target: "1.0.0").text == released
  expect cut(released, target: each("1.0.0", "2.0.0")) fails Refusal.no_entries
}

test "a target is cut with a channel and build metadata" {
  release = cut("## [Unreleased] / ### Added / - A / ## [0.9.3]", "rc", "ci.7", "1.0.0")
  expect release.text.lines()[2] == "## [1.0.0-rc.1+ci.7] - 2027-01-07"
}

test "a candidate is made final under other numbers, but isn't continued with nothing new" {
  text = "## [Unreleased] / ## [0.10.0-rc.2] / ### Added / - Add --json / ## [0.9.3]"
  expect decision(text, target: "1.0.0") == "1.0.0 by line 4, feature: Add --json"
  expect cut(text, "rc", target: "1.0.0") fails Refusal.no_entries
}

test "a misspelled target is reported after a fault in the changelog, and before having nothing new" {
  expect cut("## [Unreleased] / - A", target: "1.0") fails InvalidChangelog.entry_outside_group(2)
  expect cut(
    "## [Unreleased] / ## [1.0.0-rc.1] / ### Fixed / - A",
    "rc",
    target: "1.0",
  ) fails Refusal.bad_target
}

test "a target has to be above every heading, wherever it stands" {
  text = "## [Unreleased] / ### Fixed / - A / ## [1.4.3] / ## [2.0.0-beta.1] / ## [1.4.2]"
  expect cut(text, target: each("1.4.3", "1.4.4")) fails Refusal.target_not_above_last
}

test "a target can't hide a change that's only listed under a pre-release" {
  text = "## [Unreleased] / ### Fixed / - A / ## [1.5.0-rc.1] / ### Removed / - B / ## [1.4.2]"
  expect cut(text, target: each("1.5.0", "1.6.0")) fails Refusal.target_hides_change
}

test "candidates for a target that skips numbers can be continued and made final" {
  (group, target) = each(("Removed", "3.2.0"), ("Added", "1.5.1"))
  first = cut("## [Unreleased] / ### {group} / - A / ## [1.4.2]", "rc", target: target)
  expect first.version.text() == "{target}-rc.1"

  with_fix = first.text.replace("[Unreleased]", "[Unreleased] / ### Fixed / - B")
  second = cut(with_fix, "rc", target: target)
  expect second.version.text() == "{target}-rc.2"
  expect cut(second.text, target: target).version.text() == target
}

test "such a candidate's target isn't remembered" {
  text = "## [Unreleased] / ## [3.2.0-rc.1] / ### Removed / - A / ## [1.4.2]"
  expect decision(text) == "4.0.0 by line 4, breaking: A"
}

test "such a candidate's target is refused if someone could be on a compatible stable version" {
  top = "## [Unreleased] / ## [3.2.0-rc.1] / ### Removed / - A"
  below = each(" / ## [3.1.0]", " / ## [1.4.2] / ## [3.0.0]")
  expect cut(top + below, target: "3.2.0") fails Refusal.target_hides_change
}

test "a first candidate is made final with its target" {
  candidate = cut("## [Unreleased] / ### Removed / - First", "rc", target: "3.2.0")
  expect candidate.version.text() == "3.2.0-rc.1"
  expect decision(candidate.text, target: "3.2.0") == "3.2.0 by line 5, breaking: First"
  expect decision(candidate.text) == "4.0.0 by line 5, breaking: First"
  expect cut(candidate.text, target: "3.1.0") fails Refusal.target_not_above_last
}

test "the link that's added for a candidate can itself warn" {
  text = "## [Unreleased] / ### Fixed / - A / [Unreleased]: u/compare/v0.0.0...HEAD"
  candidate = cut(text, "rc", "non-breaking", "1.0.0").text
  expect cut(candidate, target: "1.0.0") fails InvalidChangelog.unmarked_breaking(7)
  expect cut(candidate.replace("+non-breaking]:", "]:"), target: "1.0.0").version.text() == "1.0.0"
}

test "a target only hides a change if there's a stable heading" {
  text = "## [Unreleased] / ### Added / - First"
  expect decision(text, target: "0.0.1") == "0.0.1 by line 3, feature: First"
  expect cut("{text} / ## [0.0.1]", target: "0.0.2") fails Refusal.target_hides_change
}

// The rest of this file generates changelogs from rows. The model goes by what each row is meant to
// be, and never parses the text.
type Digit = Int where 0 <= it <= 1
type Channel = beta | rc
type TargetDigit = Int where 0 <= it <= 2
type Target = (TargetDigit, TargetDigit, TargetDigit)
type FenceSize = Int where 3 <= it <= 5
type Quoting = backticks(FenceSize) | tildes(FenceSize) | comment

// A line that might be taken for the end of a block, or for the start of another.
type Decoy = shorter | other_fence | indented | with_text | comment_start | comment_end

type Row =
  | unreleased
  | release(Digit, Digit, Digit, Channel?)
  | group(Kind)
  | unknown_group
  | misspelled_release(Misspelling, Label, Digit, Digit, Digit, Channel?)
  | misspelled_group(Misspelling, Kind)
  | entry(Bool)  // Whether it's marked as breaking.
  | warning_entry
  | prose
  | warning(Warning)
  | blank
  | link
  | example(Quoting, Decoy)  // A block that holds a decoy, headings, an entry and a link.
  | lookalike(Lookalike)

// What comes before the title of a heading that starts no section or group.
table Misspelling | start: Str {
  one_hash        | "# "
  four_hashes     | "####  "
  no_space        | "##"
  no_group_space  | "###"
  tab             | "##\t"
  group_tab       | "###\t "
  indented        | " ## "
  indented_by_tab | "\t### "
}

table Label  | before: Str | after: Str {
  bare       | ""          | ""
  tag        | "v"         | " - 2026-11-30"
  bracketed  | "["         | "]"
  linked_tag | "[v"        | "](u)"
}

table Warning | spelled: Str {
  nested      | "  - BREAKING"
  sentence    | "A Breaking change"
  title       | "#### Breaking Changes"
  with_colon  | "1. bReaking: A"
  in_brackets | "[BreakinG] A"
  in_stars    | "*breaking*"
}

// Text that might be taken for an entry, or for the start of a block.
table Lookalike | spelled: Str {
  stars         | "* * *"
  dashes        | "- --  -"
  inline_code   | "```a``` is gone"
  short_fence   | "~~"
  short_comment | "<!-- BREAKING -->"
  late_comment  | "See <!--"
}

// Most groups come with an entry, or nearly every changelog would be refused.
type Piece = change(Kind) | pre_release(Digit, Digit, Channel) | row(Row)
type Pieces = List<Piece> where it.size <= 12

fn rows_of(piece: Piece) -> List<Row> {
  match piece {
    :change(kind) => [:group(kind), :entry(false)]
    :pre_release(major, minor, channel) => [:release(major, minor, 0, channel)]
    :row(row) => [row]
  }
}

fn version_of(row: Row) -> Version? {
  :release(major, minor, patch, channel) = row else return none
  Version {
    major,
    minor,
    patch,
    pre_release: if channel is some(on) { [on.name, "1"] } else { [] },
  }
}

fn misspelled_version_of(row: Row) -> Version? {
  :misspelled_release(_, _, major, minor, patch, channel) = row else return none
  version_of(:release(major, minor, patch, channel))
}

table group_name(kind: Kind) -> Str {
  :breaking => "Removed"
  :feature  => "changed"
  :fix      => "SECURITY"
  :internal => "Internal"
}

fn spell(row: Row, end: Str) -> Text {
  match row {
    :unreleased => "## [Unreleased] "
    :release(_, _, _, _) => "## [{version_of(row) else panic("it's a release")}] - 2026-11-30"
    :group(kind) => "### {group_name(kind)}"
    :unknown_group => "### Misc"
    :misspelled_release(misspelling, label, _, _, _, _) => {
      version = misspelled_version_of(row) else panic("it's a misspelled release")
      "{misspelling.start}{label.before}{version}{label.after}"
    }
    :misspelled_group(misspelling, kind) => "{misspelling.start}{group_name(kind)}"
    :entry(is_marked) => if is_marked { "* BREAKING" } else { "- Breaking" }
    :warning_entry => "- Breaking: A"
    :prose => "  - Breaking out, and no breaking changes"
    :warning(warning) => warning.spelled
    :blank => " "
    :link => "[unreleased]: u/compare/v0.0.1...HEAD"
    :example(quoting, decoy) => example_lines(quoting, decoy).join(end)
    :lookalike(lookalike) => lookalike.spelled
  }
}

fn example_lines(quoting: Quoting, decoy: Decoy) -> List<Text> {
  (opening, closing): (Text, Text) = match quoting {
    :backticks(size) => ("`".repeat(size) + "md ~ BREAKING", "`".repeat(size))
    :tildes(size) => ("~".repeat(size) + " `md`", "~".repeat(size + 1) + " ")
    :comment => ("<!-- BREAKING", "The end --> BREAKING")
  }

  fence = match quoting {
    :backticks(size) => "`".repeat(size)
    :tildes(size) => "~".repeat(size)
    :comment => "```"
  }

  decoy_line: Text = match decoy {
    :shorter => fence[1..]
    :other_fence => if quoting is :tildes(_) { "``````" } else { "~~~~~~" }
    :indented => " {fence}"
    :with_text => "{fence} sh"
    :comment_start => "<!--"
    :comment_end => if quoting is :comment { "-- >" } else { "-->" }
  }

  [opening, decoy_line, "## [9.0.0]", "### Removed", "- BREAKING", spell(:link, ""), closing]
}

fn line_of(rows: [Row], index: Size) -> Int {
  1 + rows[..index].sum(row => spell(row, "\n").count("\n") + 1)
}

fn is_entry(row: Row) -> Bool { row is :entry(_) | :warning_entry }

fn is_section(row: Row) -> Bool { row is :unreleased | :release(_, _, _, _) }

fn is_heading(row: Row) -> Bool { is_section(row) or row is :group(_) | :unknown_group }

// Returns the release, and the line of the entry that decided it.
fn model(rows: [Row], channel: Str?, target: Version?) -> (Release, Int) {
  first = rows.find_where(is_section) else fail InvalidChangelog.no_section
  versions = rows.filter_map(version_of)
  last = versions.first_where(version => not versions.any(other => version.precedes(other)))
    else Version.parse("0.0.0")
  for index, row in rows {
    if is_section(row) and (row is :unreleased) != (index == first)
        or misspelled_version_of(row) is some(version) and last.precedes(version) {
      fail InvalidChangelog.bad_heading(line_of(rows, index))
    }
  }

  var entries = List<Entry>(), entry_lines = List<Int>(), has_unreleased = false
  var warning_lines = List<Int>()
  for index, row in rows {
    section = rows[..index].last_where(is_section) else continue
    if version_of(section) is some(version)
        and not (version.is_pre_release()
          and versions.all(other => other.is_pre_release() or other.precedes(version))) {
      continue
    }

    line = line_of(rows, index)
    below = rows[index + 1..]
    body = below[..below.find_where(is_heading) else below.size]
    if row is :unknown_group | :misspelled_group(_, _) { fail InvalidChangelog.unknown_group(line) }
    if row is :group(_) and body.any(it => it != :blank) and not body.any(is_entry) {
      fail InvalidChangelog.group_without_entry(line)
    }

    if row is :warning(_) | :warning_entry { warning_lines.push(line) }
    if not is_entry(row) { continue }
    some(:group(kind)) =
      rows[..index].last_where(is_heading) else fail InvalidChangelog.entry_outside_group(line)
    entries.push(Entry {
      kind: if row == :entry(true) { :breaking } else { kind },
      summary: spell(row, "")[2..],
    })

    entry_lines.push(line)
    if section is :unreleased { has_unreleased = true }
  }

  if warning_lines is [line, ..] and entries.all(entry => entry.kind != :breaking) {
    fail InvalidChangelog.unmarked_breaking(line)
  }

  if not has_unreleased and channel is some(name) and last.text().contains("-{name}.") {
    fail Refusal.no_entries
  }

  release = if target is some(numbers) {
    model_target(versions, last, entries, channel, numbers)
  } else {
    next(last, entries, channel)
  }

  (release, entry_lines[release.entry_index])
}

// A target is used unless that would harm someone, so this asks of each version that they may be
// on.
fn model_target(
  versions: [Version],
  last: Version,
  entries: [Entry],
  channel: Str?,
  target: Version,
) -> Release {
  kind = [Kind.breaking, :feature, :fix, :internal].first_where(
    kind => entries.any(entry => entry.kind == kind)
  ) else fail Refusal.no_entries
  if kind == :internal and channel is none { fail Refusal.only_internal }
  if not last.precedes(target) { fail Refusal.target_not_above_last }

  for installed in versions.filter(version => not version.is_pre_release()) {
    is_patch = installed.major == target.major and installed.minor == target.minor
    is_compatible = is_patch or installed.major == target.major and target.major > 0
    if kind == :breaking and is_compatible or kind == :feature and is_patch {
      fail Refusal.target_hides_change
    }
  }

  var version = copy target
  if channel is some(name) {
    if name == "beta" and last.text() == "{target}-rc.1" { fail Refusal.channel_goes_backward }
    counter = if last.text() == "{target}-{name}.1" { 2 } else { 1 }
    version = Version.parse("{target}-{name}.{counter}")
  }

  entry_index = entries.find_where(entry => entry.kind == kind) else panic("an entry has that kind")
  Release { version, decided_by: entries[entry_index], entry_index }
}

fn model_text(rows: [Row], version: Version, end: Str) -> Text {
  var spelled = List<Text>()
  for index, row in rows {
    if index == rows.find(:link) {
      spelled.push("[unreleased]: u/compare/v{version}...HEAD")
      spelled.push("[{version}]: u/compare/v0.0.1...v{version}")
    } else {
      spelled.push(spell(row, end))
    }

    if row is :unreleased { spelled += ["", "## [{version}] - {today}"] }
  }

  spelled.join(end)
}

fn check_against_model(rows: [Row], channel: Str?, target: Str?, end: Str, final_end: Str) {
  text = rows.map(row => spell(row, end)).join(end) + final_end
  numbers: Version? = if target is some(dotted) { Version.parse(dotted) } else { none }
  (expected, line_number) = model(rows, channel, numbers) catch refusal {
    expect cut_release(text, today, channel, target: target) fails actual
      and "{actual}" == "{refusal}"
    return
  }

  release = cut_release(text, today, channel, target: target)
  expect release == CutRelease {
    version: expected.version,
    decided_by: expected.decided_by,
    line_number,
    text: model_text(rows, expected.version, end) + final_end,
  }

  headed = rows.filter_map(version_of) + rows.filter_map(misspelled_version_of)
  expect headed.all(version => version.precedes(release.version))
  reread = read_outline(classify(release.text.split('\n').list()))
  expect reread.last == release.version and not reread.has_unreleased_entries
  expect cut_release(release.text, today, channel, target: target) fails Refusal.no_entries
  if channel is not none and numbers is some(final) and release.decided_by.kind != :internal {
    expect cut_release(release.text, today, target: target).version == final
  }
}

test "a generated changelog is cut or refused as a simple model says" (
  preamble: Row?,
  pieces: Pieces,
  is_crlf: Bool,
  has_final_ending: Bool,
  numbers: Target,
) {
  var rows: List<Row> = if preamble is some(row) { [row, :unreleased] } else { [:unreleased] }
  rows += pieces.flat_map(rows_of)
  end = if is_crlf { "\r\n" } else { "\n" }
  for channel in [none, some("beta"), some("rc")] {
    for target in [none, some("{numbers.0}.{numbers.1}.{numbers.2}")] {
      check_against_model(rows, channel, target, end, if has_final_ending { end } else { "" })
    }
  }
}

// Generated changelogs seldom have nothing unreleased above a pre-release that has entries.
test "each pair of earlier releases is followed as the model says" {
  releases: List<Row> = [
    :release(0, 1, 0, :beta),
    :release(0, 1, 0, none),
    :release(0, 1, 1, none),
    :release(1, 0, 0, :beta),
    :release(1, 0, 0, :rc),
    :release(1, 0, 0, none),
    :release(1, 1, 1, :rc),
  ]

  unreleased = if each(true, false) { rows_of(:change(:internal)) } else { [] }
  upper = [each(releases)] + rows_of(:change(each(Kind.all)))
  lower = [each(releases)] + rows_of(:change(:feature))
  rows = [Row.unreleased] + unreleased + upper + lower + [Row.link]
  for channel in [none, some("beta"), some("rc")] {
    for target in [none, some("0.1.1"), some("1.0.0"), some("1.1.1"), some("2.0.0")] {
      check_against_model(rows, channel, target, "\n", "")
    }
  }
}

test "what's quoted in a block, or only looks like markup, changes nothing wherever it stands" (
  quoting: Quoting,
  decoy: Decoy,
  lookalike: Lookalike,
) {
  rows: List<Row> = [:unreleased, :group(:fix), :entry(false), :release(1, 0, 0, none), :link]
  for extra in [Row.example(quoting, decoy), :lookalike(lookalike)] {
    for at in 0..=rows.size {
      var longer = copy rows
      longer.insert(at, extra)
      check_against_model(longer, none, none, "\n", "")
    }
  }
}

test "each misspelled heading is refused or passed over as the model says, wherever it stands" {
  misspelling = each(Misspelling.all)
  var headings: List<Row> = Kind.all.map(kind => Row.misspelled_group(misspelling, kind))
  for label in Label.all {
    for channel in [none, some(Channel.beta), some(Channel.rc)] {
      headings.push(:misspelled_release(misspelling, label, 1, 1, 0, channel))
    }
  }

  rows = [Row.unreleased]
    + rows_of(:change(:fix))
    + [Row.release(1, 1, 0, :beta), :release(1, 0, 0, none), :link]
  for heading in headings {
    for at in 0..=rows.size {
      var longer = copy rows
      longer.insert(at, heading)
      check_against_model(longer, none, none, "\n", "")
    }
  }
}
