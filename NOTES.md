# Notes

## Open questions about the spec
1. **What is "text" in a group that has no entry?** It's taken to be any line that isn't blank. That includes an indented line, so that an indented bullet under `### Removed` is refused and doesn't go out as a patch. It also includes a code block, a comment, and the links at the foot of the file if they follow an empty group in a section that counts. The other way is to pass over comments and links.

## Rules that must always hold
1. The next version is always greater than the last one, whatever build metadata either has.
2. If I'm on a stable version, a breaking change never reaches me as a compatible upgrade, and a feature never as a patch. Below 1.0.0, a breaking change raises only the minor number.
3. A version that I parse, print and parse again is the same version.
4. The next version has only the build metadata that I asked for, and never the last one's.
5. Internal changes alone never make a release, unless I ask for a pre-release.
6. Continuing a pre-release adds one to its counter, and switching channels starts it again.
7. The entry that's named as the reason is one of mine, and none of the others is more serious.
8. Cutting a release never loses, reorders or alters a line of my changelog, apart from the version in the Unreleased link.
9. The version that's cut is greater than every version in my changelog's headings.
10. The new text reads back with that version as the last and no unreleased entries, so repeating the call on it is refused.

## Other rules
- A pre-release of 0.0.0, such as the placeholder 0.0.0-development, is followed by 0.0.0 even after a breaking change.
- Parsing is strict, so a tag's leading `v` and any whitespace have to be removed first.
- A version's three numbers can be up to 2^63 - 1. A number inside a pre-release can be of any length, and is compared by value.
- Channel names are case-sensitive, so `RC` and `rc` are different channels.
- A kind's name has to match exactly, so `Fix` and `feat` aren't kinds.
- A pre-release that another tool made is continued by its first two identifiers. On the channel `rc`, 1.0.0-rc is followed by 1.0.0-rc.1, and 1.0.0-rc.3.linux by 1.0.0-rc.4. After 1.0.0-rc.final or 1.0.0-rc1 that channel is refused, since rc.1 is lower.
- Below 1.0.0, a breaking change is named as the deciding entry ahead of a feature, though both give the same version.
- Empty build metadata or an empty channel is refused, and isn't taken to mean none.
- If several kinds of `Refusal` apply, the first in README.md's table of them is the one that's reported.
- A release's date is written as YYYY-MM-DD, and any other spelling is refused as an impossible date. It isn't compared with today or with the changelog's other dates.
- In a changelog, any ASCII whitespace at the end of a line is ignored, as spaces are, and so is a byte order mark at its start. Both are kept in the new text.
- A heading has just one space after its `##` or `###`. With more, it doesn't fit or is an unknown group.
- A version's own channel is its pre-release's first identifier.
- An unknown group that also has text but no entry is reported as unknown.
