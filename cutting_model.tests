// Generates changelogs from rows, and compares `cut_release` with a simple model. The model goes by
// what each row is meant to be, and never parses the text.

import ./bumper {
  CutRelease, Entry, InvalidChangelog, Kind, Refusal, Release, Version, cut_release, next,
}
import ./lines { classify }
import ./reading { read_outline }

const today = "2027-01-07"

type Digit = Int where 0 <= it <= 1
type Channel = beta | rc
type TargetDigit = Int where 0 <= it <= 2
type Target = (TargetDigit, TargetDigit, TargetDigit)
type FenceSize = Int where 3 <= it <= 5
type Quoting = backticks(FenceSize) | tildes(FenceSize) | comment

// A line that might be taken for the end of a block, or for the start of another.
type Decoy = shorter | other_fence | indented | with_text | comment_start | comment_end

// Whether an entry's summary marks it as breaking.
type Marking = unmarked | marked

type Row =
  | unreleased
  | release(Digit, Digit, Digit, Channel?)
  | group(Kind)
  | unknown_group
  | misspelled_release(Misspelling, Label, Digit, Digit, Digit, Channel?)
  | misspelled_group(Misspelling, Kind)
  | entry(Marking)
  | warning_entry
  | prose
  | warning(Warning)
  | blank
  | link
  | example(Quoting, Decoy)  // A block that holds a decoy, headings, an entry and a link.
  | lookalike(Lookalike)

// What comes before the title of a heading that starts no section or group.
table Misspelling | start: Str {
  one_hash        | "# "
  four_hashes     | "####  "
  no_space        | "##"
  no_group_space  | "###"
  tab             | "##\t"
  group_tab       | "###\t "
  indented        | " ## "
  indented_by_tab | "\t### "
}

table Label  | before: Str | after: Str {
  bare       | ""          | ""
  tag        | "v"         | " - 2026-11-30"
  bracketed  | "["         | "]"
  linked_tag | "[v"        | "](u)"
}

table Warning | spelled: Str {
  nested      | "  - BREAKING"
  sentence    | "A Breaking change"
  title       | "#### Breaking Changes"
  with_colon  | "1. bReaking: A"
  in_brackets | "[BreakinG] A"
  in_stars    | "*breaking*"
}

// Text that might be taken for an entry, or for the start of a block.
table Lookalike | spelled: Str {
  stars         | "* * *"
  dashes        | "- --  -"
  inline_code   | "```a``` is gone"
  short_fence   | "~~"
  short_comment | "<!-- BREAKING -->"
  late_comment  | "See <!--"
}

// Most groups come with an entry, or nearly every changelog would be refused.
type Piece = change(Kind) | pre_release(Digit, Digit, Channel) | row(Row)
type Pieces = List<Piece> where it.size <= 12

fn rows_of(piece: Piece) -> List<Row> {
  match piece {
    :change(kind) => [:group(kind), :entry(:unmarked)]
    :pre_release(major, minor, channel) => [:release(major, minor, 0, channel)]
    :row(row) => [row]
  }
}

fn version_of(row: Row) -> Version? {
  :release(major, minor, patch, channel) = row else return none
  Version {
    major,
    minor,
    patch,
    pre_release: if channel is some(on) { [on.name, "1"] } else { [] },
  }
}

fn misspelled_version_of(row: Row) -> Version? {
  :misspelled_release(_, _, major, minor, patch, channel) = row else return none
  version_of(:release(major, minor, patch, channel))
}

table group_name(kind: Kind) -> Str {
  :breaking => "Removed"
  :feature  => "changed"
  :fix      => "SECURITY"
  :internal => "Internal"
}

fn spell(row: Row, end: Str) -> Text {
  match row {
    :unreleased => "## [Unreleased] "
    :release(_, _, _, _) => "## [{version_of(row) else panic("it's a release")}] - 2026-11-30"
    :group(kind) => "### {group_name(kind)}"
    :unknown_group => "### Misc"
    :misspelled_release(misspelling, label, _, _, _, _) => {
      version = misspelled_version_of(row) else panic("it's a misspelled release")
      "{misspelling.start}{label.before}{version}{label.after}"
    }
    :misspelled_group(misspelling, kind) => "{misspelling.start}{group_name(kind)}"
    :entry(:unmarked) => "- Breaking"
    :entry(:marked) => "* BREAKING"
    :warning_entry => "- Breaking: A"
    :prose => "  - Breaking out, and no breaking changes"
    :warning(warning) => warning.spelled
    :blank => " "
    :link => "[unreleased]: u/compare/v0.0.1...HEAD"
    :example(quoting, decoy) => example_lines(quoting, decoy).join(end)
    :lookalike(lookalike) => lookalike.spelled
  }
}

fn example_lines(quoting: Quoting, decoy: Decoy) -> List<Text> {
  // A comment has no fence, so its decoys are made from an ordinary one.
  fence = match quoting {
    :backticks(size) => "`".repeat(size)
    :tildes(size) => "~".repeat(size)
    :comment => "```"
  }

  (opening, closing): (Text, Text) = match quoting {
    :backticks(_) => ("{fence}md ~ BREAKING", fence)
    :tildes(_) => ("{fence} `md`", "{fence}~ ")
    :comment => ("<!-- BREAKING", "The end --> BREAKING")
  }

  decoy_line: Text = match decoy {
    :shorter => fence[1..]
    :other_fence => if quoting is :tildes(_) { "``````" } else { "~~~~~~" }
    :indented => " {fence}"
    :with_text => "{fence} sh"
    :comment_start => "<!--"
    :comment_end => if quoting is :comment { "-- >" } else { "-->" }
  }

  [opening, decoy_line, "## [9.0.0]", "### Removed", "- BREAKING", spell(:link, ""), closing]
}

fn line_of(rows: [Row], index: Size) -> Int {
  1 + rows[..index].sum(row => spell(row, "\n").count("\n") + 1)
}

fn is_entry(row: Row) -> Bool { row is :entry(_) | :warning_entry }

fn is_section(row: Row) -> Bool { row is :unreleased | :release(_, _, _, _) }

fn is_heading(row: Row) -> Bool { is_section(row) or row is :group(_) | :unknown_group }

// Returns the release, and the line of the entry that decided it.
fn model(rows: [Row], channel: Str?, target: Version?) -> (Release, Int) {
  first = rows.find_where(is_section) else fail InvalidChangelog.no_section
  versions = rows.filter_map(version_of)
  last = versions.first_where(version => not versions.any(other => version.precedes(other)))
    else Version.parse("0.0.0")
  for index, row in rows {
    if is_section(row) and (row is :unreleased) != (index == first)
        or misspelled_version_of(row) is some(version) and last.precedes(version) {
      fail InvalidChangelog.bad_heading(line_of(rows, index))
    }
  }

  var entries = List<Entry>(), entry_lines = List<Int>(), has_unreleased = false
  var warning_lines = List<Int>()
  for index, row in rows {
    section = rows[..index].last_where(is_section) else continue
    if version_of(section) is some(version)
        and not (version.is_pre_release()
          and versions.all(other => other.is_pre_release() or other.precedes(version))) {
      continue
    }

    line = line_of(rows, index)
    below = rows[index + 1..]
    body = below[..below.find_where(is_heading) else below.size]
    if row is :unknown_group | :misspelled_group(_, _) { fail InvalidChangelog.unknown_group(line) }
    if row is :group(_) and body.any(it => it != :blank) and not body.any(is_entry) {
      fail InvalidChangelog.group_without_entry(line)
    }

    if row is :warning(_) | :warning_entry { warning_lines.push(line) }
    if not is_entry(row) { continue }
    some(:group(kind)) =
      rows[..index].last_where(is_heading) else fail InvalidChangelog.entry_outside_group(line)
    entries.push(Entry {
      kind: if row == :entry(:marked) { :breaking } else { kind },
      summary: spell(row, "")[2..],
    })

    entry_lines.push(line)
    if section is :unreleased { has_unreleased = true }
  }

  if warning_lines is [line, ..] and entries.all(entry => entry.kind != :breaking) {
    fail InvalidChangelog.unmarked_breaking(line)
  }

  if not has_unreleased and channel is some(name) and last.text().contains("-{name}.") {
    fail Refusal.no_entries
  }

  release = if target is some(numbers) {
    model_target(versions, last, entries, channel, numbers)
  } else {
    next(last, entries, channel)
  }

  (release, entry_lines[release.entry_index])
}

// A target is used unless that would harm someone, so this asks of each version that they may be
// on.
fn model_target(
  versions: [Version],
  last: Version,
  entries: [Entry],
  channel: Str?,
  target: Version,
) -> Release {
  kind = [Kind.breaking, :feature, :fix, :internal].first_where(
    kind => entries.any(entry => entry.kind == kind)
  ) else fail Refusal.no_entries
  if kind == :internal and channel is none { fail Refusal.only_internal }
  if not last.precedes(target) { fail Refusal.target_not_above_last }

  for installed in versions.filter(version => not version.is_pre_release()) {
    is_patch = installed.major == target.major and installed.minor == target.minor
    is_compatible = is_patch or installed.major == target.major and target.major > 0
    if kind == :breaking and is_compatible or kind == :feature and is_patch {
      fail Refusal.target_hides_change
    }
  }

  var version = copy target
  if channel is some(name) {
    if name == "beta" and last.text() == "{target}-rc.1" { fail Refusal.channel_goes_backward }
    counter = if last.text() == "{target}-{name}.1" { 2 } else { 1 }
    version = Version.parse("{target}-{name}.{counter}")
  }

  entry_index = entries.find_where(entry => entry.kind == kind) else panic("an entry has that kind")
  Release { version, decided_by: entries[entry_index], entry_index }
}

fn model_text(rows: [Row], version: Version, end: Str) -> Text {
  var spelled = List<Text>()
  for index, row in rows {
    if index == rows.find(:link) {
      spelled.push("[unreleased]: u/compare/v{version}...HEAD")
      spelled.push("[{version}]: u/compare/v0.0.1...v{version}")
    } else {
      spelled.push(spell(row, end))
    }

    if row is :unreleased { spelled += ["", "## [{version}] - {today}"] }
  }

  spelled.join(end)
}

fn check_against_model(rows: [Row], channel: Str?, target: Str?, end: Str, final_end: Str) {
  text = rows.map(row => spell(row, end)).join(end) + final_end
  numbers: Version? = if target is some(dotted) { Version.parse(dotted) } else { none }
  (expected, line_number) = model(rows, channel, numbers) catch refusal {
    expect cut_release(text, today, channel, target: target) fails actual
      and "{actual}" == "{refusal}"
    return
  }

  release = cut_release(text, today, channel, target: target)
  expect release == CutRelease {
    version: expected.version,
    decided_by: expected.decided_by,
    line_number,
    text: model_text(rows, expected.version, end) + final_end,
  }

  headed = rows.filter_map(version_of) + rows.filter_map(misspelled_version_of)
  expect headed.all(version => version.precedes(release.version))
  reread = read_outline(classify(release.text))
  expect reread.last == release.version and not reread.has_unreleased_entries
  expect cut_release(release.text, today, channel, target: target) fails Refusal.no_entries
  if channel is not none and numbers is some(final) and release.decided_by.kind != :internal {
    expect cut_release(release.text, today, target: target).version == final
  }
}

// Having no channel or no target is tried too.
fn check_each_channel_and_target(rows: [Row], targets: [Str], end: Str, final_end: Str) {
  for channel in [none, some("beta"), some("rc")] {
    check_against_model(rows, channel, none, end, final_end)
    for target in targets { check_against_model(rows, channel, target, end, final_end) }
  }
}

fn check_at_each_position(rows: [Row], extra: Row) {
  for at in 0..=rows.size {
    var longer = copy rows
    longer.insert(at, extra)
    check_against_model(longer, none, none, "\n", "")
  }
}

test "a generated changelog is cut or refused as a simple model says" (
  preamble: Row?,
  pieces: Pieces,
  is_crlf: Bool,
  has_final_ending: Bool,
  numbers: Target,
) {
  var rows: List<Row> = if preamble is some(row) { [row, :unreleased] } else { [:unreleased] }
  rows += pieces.flat_map(rows_of)
  end = if is_crlf { "\r\n" } else { "\n" }
  target = "{numbers.0}.{numbers.1}.{numbers.2}"
  check_each_channel_and_target(rows, [target], end, if has_final_ending { end } else { "" })
}

// Generated changelogs seldom have nothing unreleased above a pre-release that has entries.
test "each pair of earlier releases is followed as the model says" {
  releases: List<Row> = [
    :release(0, 1, 0, :beta),
    :release(0, 1, 0, none),
    :release(0, 1, 1, none),
    :release(1, 0, 0, :beta),
    :release(1, 0, 0, :rc),
    :release(1, 0, 0, none),
    :release(1, 1, 1, :rc),
  ]

  unreleased = if each(true, false) { rows_of(:change(:internal)) } else { [] }
  upper = [each(releases)] + rows_of(:change(each(Kind.all)))
  lower = [each(releases)] + rows_of(:change(:feature))
  rows = [Row.unreleased] + unreleased + upper + lower + [Row.link]
  check_each_channel_and_target(rows, ["0.1.1", "1.0.0", "1.1.1", "2.0.0"], "\n", "")
}

test "what's quoted in a block, or only looks like markup, changes nothing wherever it stands" (
  quoting: Quoting,
  decoy: Decoy,
  lookalike: Lookalike,
) {
  rows: List<Row> = [:unreleased, :group(:fix), :entry(:unmarked), :release(1, 0, 0, none), :link]
  check_at_each_position(rows, :example(quoting, decoy))
  check_at_each_position(rows, :lookalike(lookalike))
}

test "each misspelled heading is refused or passed over as the model says, wherever it stands" {
  misspelling = each(Misspelling.all)
  var headings: List<Row> = Kind.all.map(kind => Row.misspelled_group(misspelling, kind))
  for label in Label.all {
    for channel in [none, some(Channel.beta), some(Channel.rc)] {
      headings.push(:misspelled_release(misspelling, label, 1, 1, 0, channel))
    }
  }

  rows = [Row.unreleased]
    + rows_of(:change(:fix))
    + [Row.release(1, 1, 0, :beta), :release(1, 0, 0, none), :link]
  for heading in headings { check_at_each_position(rows, heading) }
}
