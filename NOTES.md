# Notes

## Open questions about the spec
1. **What if a switch of channel would go backward?** After 1.2.0-rc.2, a restart on `beta` gives 1.2.0-beta.1, which is lower. It's refused. The other way to stay greater is to skip to 1.2.1-beta.1, but that gives up 1.2.0 for good, and nobody asked to. It also means that after a pre-release on `dev` or `nightly`, those numbers can't have an `alpha` or a `beta`.
2. **Can a pre-release be made final with no new entries, or only internal ones?** Not today. The spec refuses internal entries without exception, and with no entries there's none to name as the one that decided. To turn 2.0.0-rc.3 into 2.0.0, pass all the entries since the last stable release. Moving from `beta` to `rc` with nothing new needs the same.
3. **What does a feature do below 1.0.0?** The spec only changes the rule for breaking changes, so a feature raises the minor number as usual. It follows that no changelog takes a project from 0.x to 1.0.0. Its owner picks that version, or 1.0.0-rc.1, by hand.
4. **Does rule 2 below cover someone who depends on a pre-release?** Not today. After 2.0.0-rc.1, a breaking change gives 2.0.0-rc.2 or 2.0.0, and a dependency on ^2.0.0-rc.1 takes both. The standard lets a pre-release be unstable, and the spec says that continuing one increments its counter. The other way is to go to 3.0.0-rc.1.
5. **What follows a placeholder such as 0.0.0-development?** It's taken as a pre-release of 0.0.0, so even a breaking change gives 0.0.0, as 0.3.0-rc.1 gives 0.3.0. The other way is 0.1.0, which is what follows a plain 0.0.0.

## Rules that must always hold
1. The next version is always greater than the last one, whatever build metadata either has.
2. A breaking change never reaches me as a compatible upgrade, and a feature never as a patch. Below 1.0.0, a breaking change raises only the minor number.
3. A version that I parse, print and parse again is the same version.
4. The next version has only the build metadata that I asked for, and never the last one's.
5. Internal changes alone never make a release, unless I ask for a pre-release.
6. Continuing a pre-release adds one to its counter, and switching channels starts it again.
7. The entry that's named as the reason is one of mine, and none of the others is more serious.

## Other rules
- Parsing is strict, so a tag's leading `v` and any whitespace have to be removed first.
- A version's three numbers can be up to 2^63 - 1. A number inside a pre-release can be of any length, and is compared by value.
- Channel names are case-sensitive, so `RC` and `rc` are different channels.
- A kind's name has to match exactly, so `Fix` and `feat` aren't kinds.
- A pre-release that another tool made is continued by its first two identifiers. On the channel `rc`, 1.0.0-rc is followed by 1.0.0-rc.1, and 1.0.0-rc.3.linux by 1.0.0-rc.4. After 1.0.0-rc.final or 1.0.0-rc1 that channel is refused, since rc.1 is lower.
- Below 1.0.0, a breaking change is named as the deciding entry ahead of a feature, though both give the same version.
- Empty build metadata or an empty channel is refused, and isn't taken to mean none.
- If several refusals apply, the first in README.md's table is the one that's reported.
