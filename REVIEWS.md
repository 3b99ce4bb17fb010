# Reviews
Nothing below is still open. The ticket "Mend the release build, three misreadings and a stuck candidate" covered the bug, changed the rules behind gaps 1, 2, 3, 5 and 9, and kept every other answer.

## 2027-01-07, at 0de59a5
**No bug found.** Everything was tried through a separate project that had added the package.
- 200,000 generated changelogs were compared with a new model, written outside Stet. They had mixed line endings, byte order marks, code blocks, links and near misses, tied and unsorted headings, numbers at 2^63 - 1, channels, build metadata and targets. 71,000 were cut, and the rest met every refusal but `bad_date`. Each version, deciding entry, line number, new text and refusal matched.
- By hand: odd dates, Markdown that resembles a heading or an entry, a changelog quoted inside another, candidates taken to a final release with and without a target, and the gaps that README.md and NOTES.md name.
- Size: a changelog of 340,000 lines took 26 ms. A million headings (rising or tied), groups, fences or near-links each took under 0.7 s. Ten million blank lines took 1.1 s and 1.1 GB.

### For the owner to decide
Each of these follows a ticket, README.md or NOTES.md, but could hurt a user. The worst is first, and ` / ` stands for a line ending.

1. **A breaking change that's written a little differently goes out as a patch, with no warning.** In `## [Unreleased] / ### Fixed / - A / X / ## [1.4.2]`, each of these as X gives 1.4.3:
   - a heading that isn't a group: `#### Breaking / - B`, `###Removed / - B`, or `### Removed / - B` with a space before it or a tab after the hashes
   - a line that isn't an entry: `BREAKING CHANGE: B`, `1. BREAKING: B`, an indented `- BREAKING: B`, or that bullet with a tab for its space
   - a mark that isn't read: `- Breaking: B`, `- **api:** BREAKING B` or `- [**breaking**] B`

   Should such lines be refused?
2. **A version can be released twice.** With `##[1.4.3] / ### Fixed / - B` as X, or a space before `## [1.4.3]`, it gives 1.4.3 again. `# [2.0.0] - 2026-12-01 / ### Removed / - B` gives 2.0.0 again. In `next`, a fix after 1.4.2-3-gabc1234, as `git describe` prints it, gives 1.4.2 again.
3. **A candidate can be made under a target that's then refused for its final release** (NOTES.md, question 2). `## [Unreleased] / ### Added / - A`, with the target 3.2.1 and the channel `rc`, gives 3.2.1-rc.1. On the new text, the target 3.2.1 is refused with `target_hides_change`, both for the final release and for rc.2 with a new fix. With no target it gives 3.3.0. So a new project that matches a sister product's version has to finish by hand. `next` does the same after 1.4.2: a breaking entry makes 3.2.0-rc.1, but then the target 3.2.0 is refused with that entry, and with none. A first release with a feature can't have the target 0.0.1 either, though there's no earlier version.
4. **Forgetting the target changes the numbers, with no warning.** After 1.4.2, a breaking entry with the target 3.2.0 and the channel `rc` gives 3.2.0-rc.1. Cutting the new text with no target, and nothing new, gives 4.0.0.
5. **Text that isn't a change can raise the version.** As X in item 1, `### Removed / - None`, `### Removed / * * *` and `<!-- / ### Removed / - Example / -->` each give 2.0.0. `## [9.0.0]` gives 9.0.1 if it's quoted between `~~~` lines, or in a three-backtick block inside a four-backtick one.
6. **An abandoned pre-release still counts.** With `## [2.0.0-beta.1] [YANKED] / ### Removed / - B` as X, the fix goes out as 2.0.0. The target 1.4.3 can't help, since it's below that heading.
7. **People on a pre-release aren't protected.** A breaking change after 2.0.0-rc.1 gives 2.0.0-rc.2 on the channel `rc`, and after 0.0.0-development it gives 0.0.0.
8. **A candidate of internal entries alone can't become final** (NOTES.md, question 1). After 0.9.3, one with the target 1.0.0 and the channel `rc` gives 1.0.0-rc.1, but 1.0.0 is then refused with `only_internal`.

## 2027-01-07, at d1dc78d
**One bug found.** This review looked where the last one didn't: at shipping a program that uses the package, at other targets, and at whole histories.

### Bug: a program that calls `cut_release` can't be released
**Input.** Take an empty project whose package.stet is `stet 55`, and run `stet add PATH/TO/bumper tools/bumper`. Copy README.md's example under "Cutting a release from a changelog", unchanged, to src/main.stet, and run `stet release`.

**Right answer.** It writes out/main, which prints `1.5.0, by line 3` and the new heading. SPEC.md asks for a package that other programs import, and this is README.md's own example, with no claim or `must` line of its own. README.md's first example, which only calls `next`, is released in the same way.

**What it did.** After about 45 s, with `--fresh`, it exited with 1 and built nothing:

    release: FAILED: the claim at deps/tools.bumper/proofs/version.stet:13 isn't proved.

- `stet prove` in that project fails on the same claim, even with `--thorough`, so a user whose CI runs it is stopped too. So do `stet release --no-tests`, the release of README.md's example of a target, and that of a Python library that wraps `cut_release`.
- `stet run`, `stet build`, `stet test` and `stet prove deps` pass there, and so does `stet release` in the package's own folder.
- The example is released with the package at 4f9971f, and fails with it at the next commit, cb391a8.
- `stet publish` passes, but warns (`not-assumed`) that this claim, and those of `cut_release`, aren't proved for every importer.
- A program that says `must not panic` is also told that `cut_release` may panic, at cutting.stet:75, though README.md says that no call does. I saw no panic. One that only calls `next` is released.

### Tried, with nothing wrong found
- Against npm's semver: the order of 300,000 pairs, whether 300,000 damaged versions parse, and 100,000 stable bumps.
- 30,000 calls each of `next` and `cut_release`, with numbers around 2^32, 2^53 and 2^63, gave the same answers in native, JavaScript and Wasm builds.
- 5,000 histories of 30 steps, each cutting the text that the last one wrote, with channels, targets and both line endings. In all 86,566 releases the version rose, the most serious entry decided, no change was hidden, the links formed one chain and a repeat was refused.
- 980,000 dates, at the edges of each month in the years 0000 to 9999.
- Five real projects' changelogs. Each was cut or refused as README.md says.
- Calls from a user's own tests, on 20,000 sections, and from a constant that's worked out at build time.

### For the owner to decide
These add to the eight above. Each follows a ticket or README.md, but could hurt a user. X is as in item 1.

9. **A line that begins with inline code in three backticks opens a code block.** Two such lines hide whatever is between them, so `` ```a``` is gone: / - BREAKING: B / ```b``` replaces it `` as X gives 1.4.3.
10. **A yanked stable version still counts.** With `## [2.0.0] [YANKED] / ### Removed / - B` as X, the fix goes out as 2.0.1. As in item 6, it can't be 1.4.3.
11. **An Unreleased link that's written a little differently goes stale, with no warning.** The release is cut, but the link stays as it was and none is added, if it ends in `v1.4.2...main`, `v1.4.2..HEAD` or `app-v1.4.2...HEAD`, has a title, or is in angle brackets.
12. **One old heading stops every release.** `## [0.9] - 2022-01-19`, `## 4.7.0` and `## [4.0.0](URL)` are refused as `bad_heading`, however long ago they were released. Three of the five real changelogs have one, and still can't be cut once they're given a proper Unreleased section.
