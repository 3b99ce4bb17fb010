// Works out the next release's version from the last one and the new changelog entries.

pub module

must be proved
must not panic
must terminate

import ./version

pub type Version = version.Version
pub type Number = version.Number
pub type PreReleaseIdentifier = version.PreReleaseIdentifier
pub type BuildIdentifier = version.BuildIdentifier
pub type InvalidVersion = version.InvalidVersion
