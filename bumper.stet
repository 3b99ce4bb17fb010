// Works out the next release's version from the last one and the new changelog entries.

pub module

must be proved

import ./version

pub type BuildIdentifier = version.BuildIdentifier

pub type PreReleaseIdentifier = version.PreReleaseIdentifier

pub type Number = version.Number

pub type Version = version.Version
pub type InvalidVersion = version.InvalidVersion
