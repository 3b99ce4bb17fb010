# bumper
A Stet package that works out a project's next [semantic version](https://semver.org) from its changelog entries, and says which entry decided it.

Add it to your build script's project with `stet add PATH/TO/bumper tools/bumper`, and then:

```stet
import tools/bumper { Entry, Version }

fn main() {
  last = Version.parse("1.4.2+ci.88")
  entries = [
    Entry { kind: :fix, summary: "Handle empty files" },
    Entry { kind: :feature, summary: "Add --json" },
  ]

  release = bumper.next(last, entries)
  Console.print("{release.version}: {release.decided_by.summary}")  // 1.5.0: Add --json

  candidate = bumper.next(last, entries, channel: "rc", build: "ci.89")
  Console.print("{candidate.version}")  // 1.5.0-rc.1+ci.89
}
```

demo/main.stet is a longer example, which handles refusals and goes through a series of pre-releases.

| Call | What it does |
|-|-|
| `next(last, entries, channel, build)` | Returns a `Release`, with the `version`, the entry that it was `decided_by` and that `entry_index`, or fails with a `Refusal`. The last two arguments are optional. |
| `Version.parse(text)` | Reads a version, or fails with an `InvalidVersion`. `"{version}"` prints one. |
| `a.precedes(b)` | Says whether `a` is lower than `b`, ignoring build metadata. `==` doesn't ignore it. |
| `Kind.from_name(word)` | Reads `breaking`, `feature`, `fix` or `internal`, or returns none. |

## How the version is chosen
The first entry of the most serious kind decides.

| Last | Deciding entry | Channel | Next | |
|-|-|-|-|-|
| 1.4.2 | breaking | | 2.0.0 | |
| 1.4.2 | feature | | 1.5.0 | |
| 1.4.2 | fix | | 1.4.3 | |
| 0.4.2 | breaking or feature | | 0.5.0 | |
| 1.4.2 | internal | dev | 1.4.3-dev.1 | |
| 1.5.0-beta.3 | feature, fix or internal | beta | 1.5.0-beta.4 | The counter goes on. |
| 1.5.0-beta.3 | feature, fix or internal | rc | 1.5.0-rc.1 | A new channel restarts it. |
| 1.5.0-beta.3 | breaking | beta | 2.0.0-beta.1 | So do new numbers. |
| 1.5.0-beta.3 | feature or fix | | 1.5.0 | The pre-release becomes final. |

To make a pre-release final when nothing new has changed, pass all the entries since the last stable release. They don't raise the numbers a second time.

| Refusal | When |
|-|-|
| `bad_channel` | The channel isn't one word of ASCII letters, digits and hyphens, or is only digits. |
| `bad_build` | The build metadata isn't ASCII letters, digits and hyphens, with single dots between them. |
| `no_entries` | There are no entries, with or without a channel. |
| `only_internal` | Every entry is internal, and there's no channel. |
| `number_too_large` | A number or the counter would pass 2^63 - 1. |
| `channel_goes_backward` | The new pre-release would be lower than the last, as with `beta` after 1.5.0-rc.1. Channels sort in ASCII order. |

## Why a text isn't a version
The build metadata is whatever follows the first `+`, and the pre-release is whatever follows the first `-` before that. The rest is split at its dots, to give the numbers.

| `InvalidVersion` | When | Example |
|-|-|-|
| `not_three_numbers` | There are more or fewer than three numbers. | `1.4-rc.1` |
| `bad_number` | A number is empty, isn't all ASCII digits or has a leading zero. | `v1.4.2` |
| `number_too_large` | A number is above 2^63 - 1. | `1.4.9223372036854775808` |
| `bad_pre_release` | The pre-release isn't ASCII letters, digits and hyphens, with single dots between them, or a number in it has a leading zero. | `1.4.2-rc.01` |
| `bad_build` | The build metadata isn't ASCII letters, digits and hyphens, with single dots between them. | `1.4.2+ci..88` |

If a text has several faults, `not_three_numbers` comes first. Otherwise the leftmost faulty part is reported, in the order major, minor, patch, pre-release and build metadata. A number that's both malformed and too large is a `bad_number`.

## What's proved
These hold for every input:
- The next version is greater than the last. Its numbers, its counter and the deciding entry follow the rules above, and it's refused in just the cases that are listed.
- `precedes` is the standard's precedence. It's transitive and ignores build metadata, and of two versions that differ in anything else, exactly one comes first.
- Any version parses back from its text. Any text that parses is printed back unchanged.
- A text fails to parse in just the cases that are listed, and gets the `InvalidVersion` that's described above.
- The next version has exactly the build metadata that was asked for, and none otherwise. The last version's metadata has no effect on the answer, or on a refusal.
- After a breaking change, neither that release nor a later one has the major number of an earlier stable version (or below 1.0.0, its major and minor numbers). After a feature, none of them is a patch of such a version. Fixes and internal changes never raise the major or minor number, and a major number of 0 stays 0.
- However many pre-releases are made or refused on the way, a final release that's given all of their entries is the one that would have been made without them, or gets the same refusal. A pre-release's own entries make it final under the same numbers, unless they're all internal.
- No call panics or runs forever, short of running out of memory.

The proofs stop at these points:
- They protect someone on a stable version. Someone on 2.0.0-rc.1 can get a breaking change in 2.0.0-rc.2 or 2.0.0.
- They take your word that `last` is the latest release, and that each entry has the right kind. So pass the tag itself, and not what `git describe` prints: 1.4.2-3-gabc1234 is a pre-release of 1.4.2, and a fix after it gives 1.4.2 again.
- They assume that Stet's standard library does what it claims, and they don't limit time or memory.

These are only tested:
- The wording of each `Refusal` and `InvalidVersion`, that a misspelled part's message names the rule that it broke, and that an uncaught one reaches the build's log.
- The words that `Kind.from_name` reads.
- That each step in a history of pre-releases and releases gets the version that a simple model gives.
- That this page's example and the versions in its tables give what's shown, in a project that has added the package.
- That a million entries, and a version with a million identifiers, are handled without a timeout.

One rule is checked at run time. If you build or edit a `Version` by its fields and not by parsing, a negative number or a malformed identifier is a mistake in your code, which panics if the compiler doesn't catch it.
