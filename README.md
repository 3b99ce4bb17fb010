# bumper
A Stet package that works out a project's next [semantic version](https://semver.org) from its changelog entries, and says which entry decided it. It can also [cut the release](#cutting-a-release-from-a-changelog) straight from a changelog's text.

Add it to your build script's project with `stet add PATH/TO/bumper tools/bumper`, and then:

```stet
import tools/bumper { Entry, Version }

fn main() {
  last = Version.parse("1.4.2+ci.88")
  entries = [
    Entry { kind: :fix, summary: "Handle empty files" },
    Entry { kind: :feature, summary: "Add --json" },
  ]

  release = bumper.next(last, entries)
  Console.print("{release.version}: {release.decided_by.summary}")  // 1.5.0: Add --json

  candidate = bumper.next(last, entries, channel: "rc", build: "ci.89")
  Console.print("{candidate.version}")  // 1.5.0-rc.1+ci.89
}
```

demo/main.stet is a longer example, which handles refusals and goes through a series of pre-releases.

| Call | What it does |
|-|-|
| `next(last, entries, channel, build, target)` | Returns a `Release`, with the `version`, the entry that it was `decided_by` and that `entry_index`, or fails with a `Refusal`. The last three arguments are optional. |
| `cut_release(text, date, channel, build, target)` | Returns a `CutRelease`, with the `version`, the entry that it was `decided_by`, that entry's `line_number` in the given text (from 1) and the new `text`. It fails with an `InvalidChangelog` or a `Refusal`. The last three arguments are optional. |
| `Version.parse(text)` | Reads a version, or fails with an `InvalidVersion`. `"{version}"` prints one. |
| `a.precedes(b)` | Says whether `a` is lower than `b`, ignoring build metadata. `==` doesn't ignore it. |
| `Kind.from_name(word)` | Reads `breaking`, `feature`, `fix` or `internal`, or returns none. |

## How the version is chosen
The first entry of the most serious kind decides.

| Last | Deciding entry | Channel | Next | |
|-|-|-|-|-|
| 1.4.2 | breaking | | 2.0.0 | |
| 1.4.2 | feature | | 1.5.0 | |
| 1.4.2 | fix | | 1.4.3 | |
| 0.4.2 | breaking or feature | | 0.5.0 | |
| 1.4.2 | internal | dev | 1.4.3-dev.1 | |
| 1.5.0-beta.3 | feature, fix or internal | beta | 1.5.0-beta.4 | The counter goes on. |
| 1.5.0-beta.3 | feature, fix or internal | rc | 1.5.0-rc.1 | A new channel restarts it. |
| 1.5.0-beta.3 | breaking | beta | 2.0.0-beta.1 | So do new numbers. |
| 1.5.0-beta.3 | feature or fix | | 1.5.0 | The pre-release becomes final. |

To make a pre-release final when nothing new has changed, pass all the entries since the last stable release. They don't raise the numbers a second time, unless [a target](#choosing-the-numbers-yourself) chose them. `cut_release` finds them for you.

| Refusal | When |
|-|-|
| `bad_channel` | The channel isn't one word of ASCII letters, digits and hyphens, or is only digits. |
| `bad_build` | The build metadata isn't ASCII letters, digits and hyphens, with single dots between them. |
| `bad_target` | The target isn't three numbers alone, spelled as in a version. |
| `no_entries` | There are no entries, with or without a channel or a target. |
| `only_internal` | Every entry is internal, and there's no channel. |
| `target_not_above_last` | The target isn't above the last version. 1.0.0 is above 1.0.0-rc.1. |
| `target_hides_change` | The target could send out a breaking change as a compatible upgrade, or a feature as a patch. In `next`, that's any target below the numbers that the entries would give. |
| `number_too_large` | A number or the counter would pass 2^63 - 1. |
| `channel_goes_backward` | The new pre-release would be lower than the last, as with `beta` after 1.5.0-rc.1. Channels sort in ASCII order. |

## Choosing the numbers yourself
No entry takes a project to 1.0.0. To get there, or to skip numbers, give `next` or `cut_release` a target.

```stet
import tools/bumper { Entry, Version }

fn main() {
  last = Version.parse("0.9.3")
  entries = [Entry { kind: :feature, summary: "Declare the API stable" }]

  stable = bumper.next(last, entries, target: "1.0.0")
  Console.print("{stable.version}")  // 1.0.0

  candidate = bumper.next(last, entries, channel: "rc", target: "1.0.0")
  Console.print("{candidate.version}")  // 1.0.0-rc.1

  changelog = "## [Unreleased]\n### Changed\n- Declare the API stable\n## [0.9.3]"
  cut = bumper.cut_release(changelog, "2027-01-07", target: "1.0.0")
  Console.print(cut.text.lines()[2])  // ## [1.0.0] - 2027-01-07
}
```

The release has exactly the target's numbers, or is refused. The channel, the build metadata and the deciding entry work as they do without one, and internal entries alone still need a channel. A target can be a larger step than the entries need, but not a smaller one. So after 1.4.2, a breaking change needs 2.0.0 or above, and a feature 1.5.0 or above.

A target applies to one call, so **give it again for each candidate and for the final release.** Without it, the breaking entry that went into 3.2.0-rc.1 leads to 4.0.0.

`cut_release` measures the step from the greatest stable version in the headings. `next` only knows the last version, so after 3.2.0-rc.1 it allows for someone on 3.1.0, and refuses the target 3.2.0 if any entry is breaking. Pass it just the entries that are new since the candidate, or use `cut_release`. In a changelog with no stable heading, no target hides a change. So **a changelog that was begun late needs its last stable version's heading,** such as `## [1.4.2]`, even with nothing under it.

## Cutting a release from a changelog
`cut_release` touches no files, so your script reads the changelog and saves the new text.

```stet
import tools/bumper

fn main() {
  changelog = """
    ## [Unreleased]
    ### Added
    - Add --json

    ## [1.4.2] - 2026-11-30
    """

  release = bumper.cut_release(changelog, "2027-01-07")
  Console.print("{release.version}, by line {release.line_number}")  // 1.5.0, by line 3
  Console.print(release.text.lines()[2])  // ## [1.5.0] - 2027-01-07
}
```

### What's read
Lines end in LF or CRLF. Trailing spaces are ignored, so an empty bullet is only text. `Unreleased` and the groups' names match in any letter case.
- A line that begins with `## ` starts a section. The first must be `## [Unreleased]`. Each other is `## [VERSION]`, alone or followed by a space and anything.
- A line that begins with `### ` starts a group, which gives its entries their kind.
- A line that begins with `- `, `* ` or `+ ` is an entry, and the rest of that line, trimmed, is its summary. If that begins with `BREAKING` in capitals, or with `**Breaking` in any letter case, the entry is breaking in any group.
- An indented line is never an entry, so give each breaking change an unindented line of its own.
- A divider, which is three or more `*` or three or more `-` with only spaces between them, isn't an entry.
- A line that begins with three or more tildes opens a code block. So does one that begins with three or more backticks and has no other backtick. Only an unindented line of that character alone, at least as many times, closes it.
- A line that begins with `<!--` opens a comment, which runs through the whole of the first line that holds `-->`, perhaps the same one.
- Nothing in a code block or a comment is a heading, an entry, a link or a warning, or opens another. It's still a group's text.

| Group | Kind |
|-|-|
| Breaking or Removed | breaking |
| Added, Changed or Deprecated | feature |
| Fixed or Security | fix |
| Internal | internal |

### What counts
The last version is the greatest in any heading, wherever it stands, or 0.0.0 if there's none. The sections that count are Unreleased and each pre-release that's greater than every stable version in the headings. Their entries, in the text's order, give the version or the `Refusal` just as they would in `next`, except that a target's step is measured from the greatest stable version, and isn't measured if there's none.

So a pre-release can become final, or change its channel, with nothing new. But while Unreleased has no entries, the last version's own channel is refused with `no_entries`, even with a target.

### Misspelled headings
A line that begins with `#`, perhaps indented, may start no section or group. Its title is what follows the hashes and any spaces or tabs.
- Drop a leading `[` and then a `v` from the title, and read up to the first `]` or space. If that's a version above the last one, the line is refused wherever it stands, as `##[1.4.3]` or `# v2.0.0` is after 1.4.2.
- If the title is a group's name, as in `###Removed` or `#### Added`, the line is refused in a section that counts.

### Warnings
A line *warns* if it holds `BREAKING`, `Breaking change` or `Breaking Change`, or holds `breaking` in any letter case directly before `:`, `]` or `*`. Indented lines can warn, and sections' and groups' headings don't. If a section that counts has such a line, and no entry that counts is breaking, the changelog is refused. Mark an entry as breaking, or reword the line.

### The limits of these rules
- Only those spellings warn. `- This is a breaking change` and `- feat!: B` don't, and go out as their group says. The rule doesn't know what a line means, so `- Non-breaking: B` does warn.
- One breaking entry answers every warning, even one about another change.
- A link can warn, including the one that's added for a candidate whose channel or build metadata holds `BREAKING`, or whose build metadata ends in `breaking`. If that link is in a section that counts, reword it before the next release.
- A misspelled heading is only text if its version isn't above the last one, or isn't found as described, as in `# Version 2.0.0`, `# V2.0.0` or `# 2.0.0: Title`. `### [2.0.0]` starts a group, so it's passed over in a section that doesn't count. Such a version can be released again, and it isn't a stable heading.
- A misspelled group with any other title, such as `#### Removed APIs`, is only text, so the entries below it stay in the group above.
- A code block or a comment only opens at the very start of a line. If it opens after an indent or after other text, the lines inside it are read as usual.

### What's written
- A blank line and `## [VERSION] - YYYY-MM-DD` go directly after the Unreleased heading.
- The Unreleased link is the first line of the form `[Unreleased]: URL/compare/OLD...HEAD`, where OLD is a version, perhaps after `v`. If there is one, NEW replaces OLD there, and the line `[VERSION]: URL/compare/OLD...NEW` follows it. NEW is the new version, with `v` if OLD has it.
- Added lines end as the text's first line does. A text without a final line ending stays without one.

### What's refused
These come before any `Refusal`, and in this order, except that of the three about groups, the one on the earliest line is reported. Those three and the last are only looked for in the sections that count. `line` is the number of the earliest line with that fault, and is in the message too.

| `InvalidChangelog` | When |
|-|-|
| `bad_date` | The date isn't a real day, written as YYYY-MM-DD. |
| `no_section` | There's no section. |
| `unclosed_code_block(line)` | The code block that opens on that line is never closed. |
| `unclosed_comment(line)` | The comment that opens on that line is never closed. |
| `bad_heading(line)` | A section's heading doesn't fit, or a [misspelled heading](#misspelled-headings) has a version above the last one. |
| `unknown_group(line)` | A group isn't in the table above, or its heading is misspelled. |
| `entry_outside_group(line)` | An entry isn't in any group. |
| `group_without_entry(line)` | The group whose heading is on that line has text but no entry. Any line that isn't blank is text. |
| `unmarked_breaking(line)` | That line [warns](#warnings), and no entry that counts is breaking. |

## Why a text isn't a version
The build metadata is whatever follows the first `+`, and the pre-release is whatever follows the first `-` before that. The rest is split at its dots, to give the numbers.

| `InvalidVersion` | When | Example |
|-|-|-|
| `not_three_numbers` | There are more or fewer than three numbers. | `1.4-rc.1` |
| `bad_number` | A number is empty, isn't all ASCII digits or has a leading zero. | `v1.4.2` |
| `number_too_large` | A number is above 2^63 - 1. | `1.4.9223372036854775808` |
| `bad_pre_release` | The pre-release isn't ASCII letters, digits and hyphens, with single dots between them, or a number in it has a leading zero. | `1.4.2-rc.01` |
| `bad_build` | The build metadata isn't ASCII letters, digits and hyphens, with single dots between them. | `1.4.2+ci..88` |

If a text has several faults, `not_three_numbers` comes first. Otherwise the leftmost faulty part is reported, in the order major, minor, patch, pre-release and build metadata. A number that's both malformed and too large is a `bad_number`.

## What's proved
These hold for every input.

Versions:
- `precedes` is the standard's precedence. It's transitive and ignores build metadata, and of two versions that differ in anything else, exactly one comes first.
- Any version parses back from its text. Any text that parses is printed back unchanged.
- A text fails to parse in just the cases that are listed, and gets the `InvalidVersion` that's described above.

`next`:
- The new version is greater than the last. Its numbers, its counter and the deciding entry follow the rules above, and it's refused in just the cases that are listed.
- With a target, it has exactly the target's numbers.
- It has exactly the build metadata that you asked for, and none otherwise. The last version's metadata has no effect on the answer, or on a refusal.
- Someone on an earlier stable version never gets a breaking change as a compatible upgrade, or a feature as a patch, from this release or a higher one. That holds with any target. A compatible upgrade keeps the major number, and below 1.0.0 the minor number too.
- Without a target, fixes and internal changes alone never raise the major or minor number, and a major number of 0 stays 0.
- Without a target, pre-releases don't change the final release. Given all of their entries, it gets the version or the refusal that it would have got without them.
- Without a target, passing a pre-release's entries again with no channel makes it final under the same numbers, unless they're all internal.

`cut_release`, whenever it makes a release:
- Every line of your changelog is kept, in order and with its ending. A blank line and the release's heading are added under the first section's heading. Beyond that, it can only replace the version in one Unreleased link and add a line after it, which gives that link a line ending if it had none.
- The new version is greater than every version in the headings. With a target, it has exactly the target's numbers.
- Someone on a stable version in the headings never gets a breaking change as a compatible upgrade, or a feature as a patch, with any target. That's proved for the deciding entry. That no entry in your changelog is more serious than that one is only tested.
- If a line warns in a section that counts, the deciding entry is breaking.
- In the new text, the new version's heading is the greatest and Unreleased has no entries. Another call on that text with the same channel is refused, whatever its date, build metadata and target.

No call panics or runs forever, short of running out of memory.

The proofs stop at these points:
- They only protect someone on a stable version. Someone on 2.0.0-rc.1 can get a breaking change in 2.0.0-rc.2 or 2.0.0.
- They only know the headings, entries, blocks and warnings that are spelled as in [What's read](#whats-read) and [Warnings](#warnings). Refusing a misspelled heading is only tested, and [some lines are still passed over](#the-limits-of-these-rules).
- They take your word that `last` is the latest release, that a changelog's greatest stable heading is the latest stable one, and that each entry has the right kind. So pass the tag itself, and not what `git describe` prints: 1.4.2-3-gabc1234 is a pre-release of 1.4.2, and a fix after it gives 1.4.2 again.
- They assume that Stet's standard library does what it claims, and they don't limit time or memory.

These are only tested:
- That `cut_release` finds the right entries, kinds and line numbers, and without a target gives the version that `next` gives for them. Generated changelogs are compared with a simple model.
- When `cut_release` is refused and why, and its channel, counter and build metadata.
- That a candidate which was cut with a target can be made final with it, unless its entries are all internal or its link warns.
- Which link it picks, what the added link says and how the added lines end.
- The wording of each `Refusal`, `InvalidVersion` and `InvalidChangelog`, that a misspelled part's message names the rule that it broke, and that an uncaught one reaches the build's log.
- The words that `Kind.from_name` reads.
- That each step in a history of pre-releases and releases gets the version that a simple model gives.
- That this page's examples, and the versions and groups in its tables, give what's shown, in a project that has added the package.
- That the examples get a release build there, and so does a script that makes every call and says `must not panic`.
- That a million entries, and a version with a million identifiers, are handled without a timeout, and that a changelog of 340,000 lines is cut within five seconds.

One rule is checked at run time. If you build or edit a `Version` by its fields and not by parsing, a negative number or a malformed identifier is a mistake in your code, which panics if the compiler doesn't catch it.
