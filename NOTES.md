# Notes

## Rules that must always hold
1. The next version is always greater than the last one, and than every version in my changelog's headings, whatever build metadata they have.
2. If I'm on a stable version, a breaking change never reaches me as a compatible upgrade, and a feature never as a patch. That holds with any target. Below 1.0.0, a breaking change raises only the minor number, unless I give a target.
3. A version that I parse, print and parse again is the same version.
4. The next version has only the build metadata that I asked for, and never the last one's.
5. Internal changes alone never make a release, unless I ask for a pre-release.
6. Continuing a pre-release adds one to its counter, and switching channels starts it again.
7. The entry that's named as the reason is one of mine, and none of the others is more serious.
8. Cutting a release never loses, reorders or alters a line of my changelog, apart from the version in the Unreleased link.
9. The new text reads back with the version that was cut as the last and no unreleased entries, so repeating the call on it is refused.
10. A target applies to the one call that I give it to, and that call gives a release with exactly those numbers or a refusal.
11. A script that uses the package as README.md shows can be released.
12. A changelog that warns, in a section that counts, gives a release decided by a breaking entry, or a refusal.
13. A candidate that I cut with a target can then be made final with that target, unless its entries are all internal, or a link that holds its version warns. Rule 12 applies to such a link as to any other line.

## Other rules
- A pre-release of 0.0.0, such as the placeholder 0.0.0-development, is followed by 0.0.0 even after a breaking change.
- A number inside a pre-release can be of any length, and is compared by value.
- Channel names are case-sensitive, so `RC` and `rc` are different channels.
- A version's own channel is its pre-release's first identifier, and its counter is the second, even if another tool made it. On the channel `rc`, 1.0.0-rc is followed by 1.0.0-rc.1, and 1.0.0-rc.3.linux by 1.0.0-rc.4. After 1.0.0-rc.final or 1.0.0-rc1 that channel is refused, since rc.1 is lower.
- Empty build metadata, an empty channel or an empty target is refused, and isn't taken to mean none.
- A target can be used where the entries' own numbers would be too large, as 2.0.0 can for a fix after 1.4.9223372036854775807.
- A release's date isn't compared with today or with the changelog's other dates.
- In a changelog, any ASCII whitespace at the end of a line is ignored, as spaces are, and so is a byte order mark at its start. Both are kept in the new text.
- A heading has just one space after its `##` or `###`. With more, it doesn't fit or is an unknown group.
- An indent is spaces or tabs. A misspelled group's name matches in any letter case, but only a lowercase `v` is dropped before a version.
- A misspelled heading is also text, so a group that has one and no entry is reported at the group's own heading. But if the misspelled heading has a version above the last one, it's reported first, as a heading that doesn't fit.
- An unknown group that also has text but no entry is reported as unknown.
