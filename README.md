# bumper
A Stet package that works out a project's next semantic version from its changelog entries.
