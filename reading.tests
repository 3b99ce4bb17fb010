import ./lines { classify }

// In these texts, " / " stands for a line ending.
fn outline_of(text: Str) -> Outline { read_outline(classify(text.replace(" / ", "\n"))) }

test "the last version is the greatest in any heading, wherever it stands" {
  (headings, last) = each(
    ("", "0.0.0"),
    ("## [1.9.0] / ## [1.10.0+ci.7] / ## [1.4.2]", "1.10.0+ci.7"),
    ("## [1.4.3] / ## [2.0.0-beta.2] / ## [2.0.0-beta.11]", "2.0.0-beta.11"),
    ("## [0.0.0-rc.1]", "0.0.0-rc.1"),
    ("``` / ## [9.0.0] / ``` / ## [1.4.2]", "1.4.2"),
  )

  expect outline_of("## [Unreleased] / {headings}").last.text() == last
}

test "an entry has its group's kind, unless it's marked as breaking" {
  changes =
    outline_of("## [Unreleased] / ### Fixed / - A / ### Internal / - BREAKING B / - C").changes
  expect changes.line_numbers == [3, 5, 6]
  expect changes.entries == [
    Entry { kind: :fix, summary: "A" },
    Entry { kind: :breaking, summary: "BREAKING B" },
    Entry { kind: :internal, summary: "C" },
  ]
}

test "a pre-release's entries count only if it's above every stable version" {
  (stable, line_numbers) =
    each(("1.4.2", "[3, 6]"), ("1.5.0", "[3]"), ("1.5.0+ci.7", "[3]"), ("1.6.0", "[3]"))

  text = "## [Unreleased] / ### Fixed / - A / ## [1.5.0-rc.1] / ### Added / - B / ## [{stable}]"
  changes = outline_of("{text} / ### Removed / - C").changes
  expect "{changes.line_numbers}" == line_numbers
}

test "with no stable version, every pre-release counts" {
  outline = outline_of("## [Unreleased] / ## [0.0.0-rc.1] / ### Added / - A")
  expect outline.changes.line_numbers == [4] and not outline.has_unreleased_entries
}

test "what's above the first section, or in a section that doesn't count, isn't checked" {
  faults = "- A / ### Misc / - B / ### Removed / Text"
  outline = outline_of("{faults} / ## [Unreleased] / ## [1.4.2] / {faults} / ## [1.4.2-rc.1] / - C")
  expect outline.unreleased_index == 5 and outline.changes.entries.is_empty()
}

test "a missing section comes first, then an open block, then a heading" {
  expect outline_of(
    each("", "# Changelog / - Something", "``` / ## [Unreleased]")
  ) fails :no_section
  expect outline_of("## Oops / ``` / ``` / ```sh / - A") fails :unclosed_code_block(4)
  expect outline_of("## Oops / <!-- / --> / <!-- / ```") fails :unclosed_comment(4)
  expect outline_of("## [Unreleased] / - A / ## [1.4.2] / ## Oops / ## Oops") fails :bad_heading(4)
}

test "only the first section is Unreleased" {
  expect outline_of("## [1.4.2] / ### Fixed / - A") fails :bad_heading(1)
  expect outline_of("## [1.4.2] / ## [Unreleased]") fails :bad_heading(1)
  expect outline_of("## [Unreleased] / ## [unreleased]") fails :bad_heading(2)
}

test "the earliest heading that doesn't fit is reported, whether or not it starts a section" {
  expect outline_of("## [Unreleased] / - A / # 0.0.1 / ## Oops") fails :bad_heading(3)
  expect outline_of("## [Unreleased] / - A / ## Oops / # 0.0.1") fails :bad_heading(3)
}

test "the earliest fault in a section that counts is reported" {
  expect outline_of("## [Unreleased] / - BREAKING / ### Misc") fails :entry_outside_group(2)
  expect outline_of("## [Unreleased] / ### Misc / Text / ### Added / Text") fails :unknown_group(2)
  expect outline_of("## [Unreleased] / ### Added / Text / ### Misc") fails :group_without_entry(2)
}

test "the first warning is reported, unless any section that counts has a breaking entry" {
  top = "## [Unreleased] / BREAKING / ### Fixed / - Breaking: A"
  expect outline_of(top) fails :unmarked_breaking(2)
  expect outline_of("{top} / ## [1.4.2] / ### Removed / - B") fails :unmarked_breaking(2)
  expect outline_of("{top} / ## [2.0.0-rc.1] / ### Removed / - B").changes.entries.size == 2
  expect outline_of("BREAKING / ## [Unreleased]").changes.entries.is_empty()
}

test "a group doesn't carry on into the next section" {
  expect outline_of(
    "## [Unreleased] / ### Fixed / - A / ## [1.5.0-rc.1] / - B"
  ) fails :entry_outside_group(5)
  expect outline_of(
    "## [Unreleased] / ### Fixed / Text / ## [1.5.0-rc.1] / - B"
  ) fails :group_without_entry(2)
}

test "any line that isn't blank is text in a group" {
  text = each("Gone.", "- ", "  - Drop --xml", "``` / - A / ```", "<!-- -->", "[1.4.2]: /v1.4.2")
  expect outline_of("## [Unreleased] / ### Removed / {text}") fails :group_without_entry(2)
  expect outline_of("## [Unreleased] / ### Removed / {text} / - A").changes.entries.size == 1
  expect outline_of("## [Unreleased] / {text} / ### Removed /   ").changes.entries.is_empty()
}

// A build log shows these.
test "each fault has a message that says what's expected" {
  (fault, message) = each(
    (InvalidChangelog.bad_date, "the date must be a real one, written as YYYY-MM-DD"),
    (
      InvalidChangelog.no_section,
      "a changelog needs a section that starts with the line ## [Unreleased]",
    ),
    (
      InvalidChangelog.unclosed_code_block(4),
      "line 4: a code block must be closed by an unindented line of just backticks or just tildes, "
        + "whichever opened it, and at least as many",
    ),
    (InvalidChangelog.unclosed_comment(4), "line 4: a comment must be closed by -->"),
    (
      InvalidChangelog.bad_heading(5),
      "line 5: the first section's heading must be ## [Unreleased], and each other must be "
        + "a version, as in ## [1.4.2], alone or followed by a space, with no indent and one space "
        + "after its two hashes",
    ),
    (
      InvalidChangelog.unknown_group(6),
      "line 6: a group must be Breaking, Removed, Added, Changed, Deprecated, Fixed, Security or "
        + "Internal, as in ### Fixed, with no indent and one space after its three hashes",
    ),
    (
      InvalidChangelog.entry_outside_group(7),
      "line 7: an entry must be in a group, such as ### Fixed",
    ),
    (
      InvalidChangelog.group_without_entry(8),
      "line 8: a group with text needs an entry, which is an unindented line that begins with "
        + "-, * or +, a space and a summary",
    ),
    (
      InvalidChangelog.unmarked_breaking(9),
      "line 9: this warns of a breaking change, but no entry is breaking, so add one that begins "
        + "with BREAKING or is under ### Breaking, or else reword this line",
    ),
  )

  expect "{fault}" == message
}
