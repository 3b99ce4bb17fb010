# bumper
A Stet package that works out a project's next [semantic version](https://semver.org) from its changelog entries, and says which entry decided it.

Add it to your build script's project with `stet add PATH/TO/bumper tools/bumper`, and then:

```stet
import tools/bumper { Entry, Version }

fn main() {
  last = Version.parse("1.4.2+ci.88")
  entries = [
    Entry { kind: :fix, summary: "Handle empty files" },
    Entry { kind: :feature, summary: "Add --json" },
  ]

  release = bumper.next(last, entries)
  Console.print("{release.version}: {release.decided_by.summary}")  // 1.5.0: Add --json

  candidate = bumper.next(last, entries, channel: "rc", build: "ci.89")
  Console.print("{candidate.version}")  // 1.5.0-rc.1+ci.89
}
```

demo/main.stet is a longer example, which handles refusals and goes through a series of pre-releases.

| Call | What it does |
|-|-|
| `next(last, entries, channel, build)` | Returns a `Release`, with the `version`, the entry that it was `decided_by` and that `entry_index`, or fails with a `Refusal`. The last two arguments are optional. |
| `Version.parse(text)` | Reads a version, or fails with an `InvalidVersion`. `"{version}"` prints one. |
| `a.precedes(b)` | Says whether `a` is lower than `b`, ignoring build metadata. `==` doesn't ignore it. |
| `Kind.from_name(word)` | Reads `breaking`, `feature`, `fix` or `internal`, or returns none. |

## How the version is chosen
The first entry of the most serious kind decides.

| Last | Deciding entry | Channel | Next | |
|-|-|-|-|-|
| 1.4.2 | breaking | | 2.0.0 | |
| 1.4.2 | feature | | 1.5.0 | |
| 1.4.2 | fix | | 1.4.3 | |
| 0.4.2 | breaking or feature | | 0.5.0 | |
| 1.4.2 | internal | dev | 1.4.3-dev.1 | |
| 1.5.0-beta.3 | feature, fix or internal | beta | 1.5.0-beta.4 | The counter goes on. |
| 1.5.0-beta.3 | feature, fix or internal | rc | 1.5.0-rc.1 | A new channel restarts it. |
| 1.5.0-beta.3 | breaking | beta | 2.0.0-beta.1 | So do new numbers. |
| 1.5.0-beta.3 | feature or fix | | 1.5.0 | The pre-release becomes final. |

To make a pre-release final when nothing new has changed, pass all the entries since the last stable release. They don't raise the numbers a second time.

| Refusal | When |
|-|-|
| `bad_channel` | The channel isn't one word of ASCII letters, digits and hyphens, or is only digits. |
| `bad_build` | The build metadata isn't ASCII letters, digits and hyphens, with single dots between them. |
| `no_entries` | There are no entries, with or without a channel. |
| `only_internal` | Every entry is internal, and there's no channel. |
| `number_too_large` | A number or the counter would pass 2^63 - 1. |
| `channel_goes_backward` | The new pre-release would be lower than the last, as with `beta` after 1.5.0-rc.1. Channels sort in ASCII order. |

## Why a text isn't a version
The build metadata is whatever follows the first `+`, and the pre-release is whatever follows the first `-` before that. The rest is split at its dots, to give the numbers.

| `InvalidVersion` | When | Example |
|-|-|-|
| `not_three_numbers` | There are more or fewer than three numbers. | `1.4-rc.1` |
| `bad_number` | A number is empty, isn't all ASCII digits or has a leading zero. | `v1.4.2` |
| `number_too_large` | A number is above 2^63 - 1. | `1.4.9223372036854775808` |
| `bad_pre_release` | The pre-release isn't ASCII letters, digits and hyphens, with single dots between them, or a number in it has a leading zero. | `1.4.2-rc.01` |
| `bad_build` | The build metadata isn't ASCII letters, digits and hyphens, with single dots between them. | `1.4.2+ci..88` |

If a text has several faults, `not_three_numbers` comes first. Otherwise the leftmost faulty part is reported, in the order major, minor, patch, pre-release and build metadata. A number that's both malformed and too large is a `bad_number`.

## What's proved
These hold for every input:
- The next version is greater than the last. Its numbers, its counter and the deciding entry follow the rules above, and it's refused in just the cases that are listed.
- `precedes` is the standard's precedence. It's transitive and ignores build metadata, and of two versions that differ in anything else, exactly one comes first.
- Any version parses back from its text. Any text that parses is printed back unchanged.
- A text fails to parse in just the cases that are listed, and gets the `InvalidVersion` that's described above.
- The next version has exactly the build metadata that was asked for, and none otherwise.
- After a breaking change, neither that release nor a later one has the major number of an earlier stable version (or below 1.0.0, its major and minor numbers). A feature is never a patch of one, and a major number of 0 stays 0.
- Pre-releases never change the final version. However many are made or refused on the way, passing all of their entries gives the release that those entries would have given without them. A pre-release's own entries make it final under the same numbers, unless they're all internal.
- No call panics or runs forever, short of running out of memory.

These are only tested: the wording of the messages, `Kind.from_name`, and that a whole history of pre-releases and releases ends where a simple model says that it should. If you build a `Version` from its fields and not by parsing, a negative number or a malformed identifier is a mistake in your code, which panics if the compiler doesn't catch it.
