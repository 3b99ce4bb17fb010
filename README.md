# bumper
This Stet package is for a build script that cuts releases. It works out the next [semantic version](https://semver.org) from your changelog, writes the release into it, and says which entry decided the version.

## Cutting a release
Add the package to your script's project with `stet add PATH/TO/bumper tools/bumper`. Then list your changes in CHANGELOG.md, under `## [Unreleased]`:

```markdown
## [Unreleased]
### Added
- Add --json
### Fixed
- Handle empty files

## [1.4.2] - 2026-11-30
```

Save this script as src/main.stet, and run it with `stet run`. The package itself touches no files.

```stet
import io
import time
import tools/bumper

fn main() {
  today = time.date(Clock.now())  // This is the date in UTC.
  release = bumper.cut_release(io.read_text("CHANGELOG.md"), "{today}")
  io.save("CHANGELOG.md", release.text)
  Console.print("{release.version}: {release.decided_by.summary}")  // 1.5.0: Add --json
}
```

The most serious change is a feature, so on 2027-01-07 the file becomes:

```markdown
## [Unreleased]

## [1.5.0] - 2027-01-07
### Added
- Add --json
### Fixed
- Handle empty files

## [1.4.2] - 2026-11-30
```

If there's nothing to release, as on a second run, or the changelog has a fault, the script stops with a message and leaves the file alone. To ship the script, run `stet needs --fix`, which lets it edit CHANGELOG.md, and then `stet release`.

### Pre-releases, build metadata and 1.0.0
An optional `channel` makes a pre-release, `build` adds build metadata, and `target` chooses the three numbers. No entry takes a project to 1.0.0, so that needs a target.

```stet
import tools/bumper

fn main() {
  changelog = "## [Unreleased]\n### Changed\n- Declare the API stable\n## [0.9.3]"

  beta = bumper.cut_release(changelog, "2027-01-07", channel: "beta", build: "ci.89")
  Console.print("{beta.version}")  // 0.10.0-beta.1+ci.89

  candidate = bumper.cut_release(beta.text, "2027-01-14", channel: "rc", target: "1.0.0")
  Console.print("{candidate.version}")  // 1.0.0-rc.1

  stable = bumper.cut_release(candidate.text, "2027-01-21", target: "1.0.0")
  Console.print("{stable.version}")  // 1.0.0
}
```

### Without a changelog file
If you keep your entries elsewhere, give them to `next`. demo/main.stet is a longer example, which handles refusals.

```stet
import tools/bumper { Entry, Version }

fn main() {
  last = Version.parse("1.4.2+ci.88")
  entries = [Entry { kind: :feature, summary: "Add --json" }]
  Console.print("{bumper.next(last, entries).version}")  // 1.5.0
  Console.print("{bumper.next(last, entries, channel: "rc").version}")  // 1.5.0-rc.1
}
```

### The calls
| Call | What it does |
|-|-|
| `cut_release(text, date, channel, build, target)` | It returns a `CutRelease`, with the `version`, the entry that it was `decided_by`, that entry's `line_number` in the given text (from 1) and the new `text`. It fails with an [`InvalidChangelog`](#why-a-changelog-is-refused) or a [`Refusal`](#why-a-release-is-refused). |
| `next(last, entries, channel, build, target)` | It returns a `Release`, with the `version`, the entry that it was `decided_by` and that `entry_index`, or fails with a `Refusal`. |
| `Version.parse(text)` | It reads a version, or fails with an [`InvalidVersion`](#why-a-text-isnt-a-version). `"{version}"` prints one. |
| `a.precedes(b)` | It says whether `a` is lower than `b`, ignoring build metadata. `==` doesn't ignore it. |
| `Kind.from_name(word)` | It reads exactly `breaking`, `feature`, `fix` or `internal`, and returns none for any other word. |

## What's proved
These hold for every input. No call panics or runs forever, short of running out of memory. A release with a target has exactly the target's numbers.

Whenever `cut_release` makes a release:
- Every line of your changelog is kept, in order and with its ending. It adds a blank line and the release's heading under the first section's heading. Beyond that, it can only replace the version in one Unreleased link, end that line and add one after it.
- The new version is greater than every version in the headings.
- Someone on a stable version in the headings never gets the deciding entry as a compatible upgrade if it's breaking, or as a patch if it's a feature, with any target. A compatible upgrade keeps the major number, and below 1.0.0 the minor number too.
- If a line [warns](#warnings) of a breaking change in a section that counts, the deciding entry is breaking.
- In the new text, the new version's heading is the greatest and Unreleased has no entries. Another call on that text with the same channel is refused, whatever its date, build metadata and target.

For `next`:
- The new version is greater than the last. Its numbers, its counter and the deciding entry follow [the rules below](#how-the-version-is-chosen), and it's refused in just the cases that are listed.
- It has just the build metadata that you asked for. The last version's metadata never affects the answer or a refusal.
- Someone on an earlier stable version never gets a breaking change as a compatible upgrade, or a feature as a patch, from this release or a higher one, with any target.
- Without a target, fixes and internal changes alone never raise the major or minor number, and a major number of 0 stays 0.
- Without a target, a final release that's given all of its pre-releases' entries gets the version or the refusal that it would have got without those pre-releases.
- Without a target, passing a pre-release's entries again with no channel makes it final under the same numbers, unless they're all internal.

For versions:
- `precedes` is the standard's precedence. It's transitive and ignores build metadata, and of two versions that differ in anything else, exactly one comes first.
- Any version parses back from its text. Any text that parses is printed back unchanged.
- A text fails to parse in just the listed cases, and with the listed fault.

The proofs stop at these points:
- They only protect someone on a stable version. Someone on 2.0.0-rc.1 can get a breaking change in 2.0.0-rc.2 or 2.0.0.
- They only know the headings, entries, blocks and warnings that are spelled [as below](#how-a-changelog-is-read).
- They take your word that `last` is the latest release, that a changelog's greatest stable heading is the latest stable one, and that each entry has the right kind. So pass the tag itself, and not what `git describe` prints: 1.4.2-3-gabc1234 is a pre-release of 1.4.2, and a fix after it gives 1.4.2 again.
- They assume that Stet's standard library does what it claims, and they don't limit time or memory.

One rule is checked at run time. If you set a `Version`'s fields yourself, a negative number or a malformed identifier panics, unless the compiler catches it.

## What's only tested
- `cut_release` finds the right entries, kinds and line numbers, so none that counts is more serious than the deciding one. Without a target, it gives the version that `next` would. Generated changelogs and histories are compared with simple models.
- It gives the right channel, counter, build metadata, links and line endings, or the right refusal, as for a misspelled heading.
- A candidate that was cut with a target can be made final with it, unless its entries are all internal or its link warns.
- Each failure has the right message, which reaches the log if it isn't caught, and `Kind.from_name` reads the right words.
- This page's examples, and the versions and groups in its tables, give what's shown. The examples can be released, and so can a script that makes every call and says `must not panic`.
- A million entries or identifiers are handled without a timeout, and 340,000 lines are cut within five seconds.

## How the version is chosen
From the most serious to the least, the kinds are breaking, feature, fix and internal. The first entry of the most serious kind decides.

| Last | Deciding entry | Channel | Next | |
|-|-|-|-|-|
| 1.4.2 | breaking | | 2.0.0 | |
| 1.4.2 | feature | | 1.5.0 | |
| 1.4.2 | fix | | 1.4.3 | |
| 0.4.2 | breaking or feature | | 0.5.0 | |
| 1.4.2 | internal | dev | 1.4.3-dev.1 | |
| 1.5.0-beta.3 | feature, fix or internal | beta | 1.5.0-beta.4 | The counter goes on. |
| 1.5.0-beta.3 | feature, fix or internal | rc | 1.5.0-rc.1 | A new channel restarts it. |
| 1.5.0-beta.3 | breaking | beta | 2.0.0-beta.1 | So do new numbers. |
| 1.5.0-beta.3 | feature or fix | | 1.5.0 | The pre-release becomes final. |

To make a pre-release final with `next` when nothing new has changed, pass all the entries since the last stable release. Internal entries alone can't make it final, even with a target.

### Targets
A target only chooses the numbers. It can be a larger step than the entries need, but not a smaller one. So after 1.4.2, a breaking change needs 2.0.0 or above, and a feature 1.5.0 or above.

A target applies to one call, so **give it again for each candidate and for the final release.** Without it, the breaking entry that went into 3.2.0-rc.1 leads to 4.0.0.

`cut_release` measures the step from the greatest stable version in the headings, and with no stable heading, no step is too small. So **a changelog that was begun late needs its last stable version's heading,** such as `## [1.4.2]`, even with nothing under it.

`next` only knows the last version, so it refuses any target below the numbers that the entries would give. After 3.2.0-rc.1 it allows for someone on 3.1.0, and refuses the target 3.2.0 if any entry is breaking. Pass it just the entries that are new since the candidate, or use `cut_release`.

### Why a release is refused
If several of these apply, the first is reported.

| Refusal | When |
|-|-|
| `bad_channel` | The channel isn't one word of ASCII letters, digits and hyphens, or is only digits. |
| `bad_build` | The build metadata isn't ASCII letters, digits and hyphens, with single dots between them. |
| `bad_target` | The target isn't three numbers alone, spelled as in a version. |
| `no_entries` | There are no entries. |
| `only_internal` | Every entry is internal, and there's no channel. |
| `target_not_above_last` | The target isn't above the last version. 1.0.0 is above 1.0.0-rc.1. |
| `target_hides_change` | The target could send out a breaking change as a compatible upgrade, or a feature as a patch. |
| `number_too_large` | A number or the counter would pass 2^63 - 1. |
| `channel_goes_backward` | The new pre-release would be lower than the last, as with `beta` after 1.5.0-rc.1. Channels sort in ASCII order. |

## How a changelog is read
Lines end in LF or CRLF. Trailing spaces are ignored, so an empty bullet is only text. `Unreleased` and the groups' names match in any letter case.
- A line that begins with `## ` starts a section. The first must be `## [Unreleased]`. Each other is `## [VERSION]`, alone or followed by a space and anything. So even an old heading such as `## [0.9]`, `## 4.7.0` or `## [4.0.0](URL)` stops every release.
- A line that begins with `### ` starts a group, which gives its entries their kind.
- A line that begins with `- `, `* ` or `+ ` is an entry, and the rest of that line, trimmed, is its summary. If that begins with `BREAKING` in capitals, or with `**Breaking` in any letter case, the entry is breaking in any group. Even `- None` is an entry.
- An indented line is never an entry, so give each breaking change an unindented line of its own.
- A divider, which is three or more `*` or three or more `-` with only spaces between them, isn't an entry.
- A line that begins with three or more tildes opens a code block. So does one that begins with three or more backticks and has no other backtick. Only an unindented line of that character alone, at least as many times, closes it.
- A line that begins with `<!--` opens a comment, which runs through the whole of the first line that holds `-->`, perhaps the same one.
- Neither opens after an indent or other text, so the lines inside are then read as usual.
- Nothing in a code block or a comment is a heading, an entry, a link or a warning, or opens another. It's still a group's text.

| Group | Kind |
|-|-|
| Breaking or Removed | breaking |
| Added, Changed or Deprecated | feature |
| Fixed or Security | fix |
| Internal | internal |

### What counts
The last version is the greatest in any heading, wherever it stands, or 0.0.0 if there's none. The sections that count are Unreleased and each pre-release that's greater than every stable version in the headings. Their entries, in the text's order, [choose the version](#how-the-version-is-chosen).

So a pre-release can become final, or change its channel, with nothing new. But while Unreleased has no entries, the last version's own channel is refused with `no_entries`, even with a target.

A yanked or abandoned release counts like any other, and no target can go below it. After `## [2.0.0] [YANKED]`, a fix gives 2.0.1, and after `## [2.0.0-beta.1] [YANKED]` it gives 2.0.0.

### Misspelled headings
These rules are for a line that begins with `#`, perhaps indented, but starts no section or group. Its title is what follows the hashes and any spaces or tabs.
- Drop a leading `[` and then a `v` from the title, and read up to the first `]` or space. If that's a version above the last one, the line is refused wherever it stands, as `##[1.4.3]` or `# v2.0.0` is after 1.4.2.
- If the title is a group's name, as in `###Removed` or `#### Added`, the line is refused in a section that counts.
- Any other such line is only text. So the versions in `# Version 2.0.0`, `# V2.0.0` and `# 2.0.0: Title` are passed over, and the entries below `#### Removed APIs` stay in the group above.

`### [2.0.0]` starts a group, so it's an unknown group in a section that counts, and is passed over elsewhere. A version that's passed over can be released again, and isn't a stable heading.

### Warnings
A line *warns* if it holds `BREAKING`, `Breaking change` or `Breaking Change`, or holds `breaking` in any letter case directly before `:`, `]` or `*`. Indented lines can warn, and sections' and groups' headings don't. If a section that counts has such a line, and no entry that counts is breaking, the changelog is refused. Mark an entry as breaking, or reword the line.
- `- This is a breaking change` and `- feat!: B` don't warn, and go out as their group says. `- Non-breaking: B` does warn.
- One breaking entry answers every warning, even one about another change.
- A candidate's links warn if its channel or build metadata holds `BREAKING`, or its build metadata ends in `breaking`. If they're in a section that counts, reword them before the next release.

### Why a changelog is refused
These come before any `Refusal`, and in this order, except that the three about groups go by their lines. Those three and the last are only looked for in the sections that count. `line` is the earliest line with that fault.

| `InvalidChangelog` | When |
|-|-|
| `bad_date` | The date isn't a real day, written as YYYY-MM-DD. |
| `no_section` | There's no section. |
| `unclosed_code_block(line)` | The code block that opens on that line is never closed. |
| `unclosed_comment(line)` | The comment that opens on that line is never closed. |
| `bad_heading(line)` | A section's heading doesn't fit, or a [misspelled heading](#misspelled-headings) has a version above the last one. |
| `unknown_group(line)` | A group isn't in the table above, or its heading is misspelled. |
| `entry_outside_group(line)` | An entry isn't in any group. |
| `group_without_entry(line)` | The group whose heading is on that line has text but no entry. Any line that isn't blank is text. |
| `unmarked_breaking(line)` | That line [warns](#warnings), and no entry that counts is breaking. |

## What's written
- A blank line and `## [VERSION] - YYYY-MM-DD` go directly after the Unreleased heading.
- The Unreleased link is the first line of the form `[Unreleased]: URL/compare/OLD...HEAD`, where OLD is a version, perhaps after `v`. If there is one, NEW replaces OLD there, and the line `[VERSION]: URL/compare/OLD...NEW` follows it. NEW is the new version, with `v` if OLD has it.
- Any other link is silently left stale, and none is added. That includes one that ends in `v1.4.2...main`, `v1.4.2..HEAD` or `app-v1.4.2...HEAD`, has a title or is in angle brackets.
- Added lines end as the text's first line does. A text without a final line ending stays without one.

Besides the text, a call needs about 60 to 200 bytes of memory for each line.

## Why a text isn't a version
Parsing is strict, so remove a tag's leading `v` and any whitespace first. The build metadata is whatever follows the first `+`, and the pre-release is whatever follows the first `-` before that. The rest is split at its dots, to give the numbers.

| `InvalidVersion` | When | Example |
|-|-|-|
| `not_three_numbers` | There are more or fewer than three numbers. | `1.4-rc.1` |
| `bad_number` | A number is empty, isn't all ASCII digits or has a leading zero. | `v1.4.2` |
| `number_too_large` | A number is above 2^63 - 1. | `1.4.9223372036854775808` |
| `bad_pre_release` | The pre-release isn't ASCII letters, digits and hyphens, with single dots between them, or a number in it has a leading zero. | `1.4.2-rc.01` |
| `bad_build` | The build metadata isn't ASCII letters, digits and hyphens, with single dots between them. | `1.4.2+ci..88` |

Of several faults, `not_three_numbers` is reported first, and otherwise the leftmost. A number that's both malformed and too large is a `bad_number`.
