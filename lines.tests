test "a section's heading is Unreleased in any letter case, or a version and then anything" {
  expect role_of("## [{each("Unreleased", "UNRELEASED", "unreleased")}]") == :section(:unreleased)
  expect role_of("## [1.5.0-rc.1+ci.7]{each("", " - 2026-11-30 [YANKED]", " ]")}")
    == :section(:release(Box.of(Version.parse("1.5.0-rc.1+ci.7"))))
}

test "any other section heading is malformed" {
  title = each(
    "Unreleased",
    "[Unreleased] - soon",
    "1.4.2",
    "[v1.4.2]",
    "[1.4]",
    "[1.4.2",
    "[1.4.2]x",
    "[1.4.2](https://example.org)",
    "[1.4.2]\t- 2026-11-30",
    "[ 1.4.2]",
    " [1.4.2]",
    "[]",
  )

  expect role_of("## {title}") == :section(:malformed)
}

test "a group's name gives its kind, in any letter case" {
  (name, kind) = each(
    ("Breaking", Kind.breaking),
    ("Removed", :breaking),
    ("Added", :feature),
    ("Changed", :feature),
    ("Deprecated", :feature),
    ("Fixed", :fix),
    ("Security", :fix),
    ("Internal", :internal),
  )

  expect role_of("### {each("{name}", name.lower_ascii(), name.upper_ascii())}") == :group(kind)
}

test "any other group is unknown" {
  expect role_of("### {each("Misc", "Fix", "Breaking changes", " Added")}") == :group(none)
}

test "an entry's summary is the rest of its line, trimmed" {
  expect role_of("{each("-", "*", "+")}  \tAdd  --json ") == :entry("Add  --json")
}

test "an empty bullet or heading, an indented line or any other line is only text" {
  line = each("- ", "* \t", "## ", "### ", "  - A", "\t- A", " ## [1.4.2]", " ```", "-A", "#### A")
  expect role_of(line) == :text(line.trim_end())
}

test "trailing whitespace and a byte order mark are ignored" {
  line = each("", "## [Unreleased]", "## [1.4.2]", "### Fixed", "- A", "```")
  expect role_of("{each("", "\u{feff}")}{line}{each(" ", "\r", " \t\r")}") == role_of(line)
}

test "nothing in a code block is a heading or an entry" {
  lines = classify("```md\n## [9.0.0]\n### Removed\n- A\n\n````\n- B\n")
  expect lines.map(line => line.role) == [
    :opening(:code('`', 3)),
    :enclosed,
    :enclosed,
    :enclosed,
    :enclosed,
    :closing,
    :entry("B"),
    :blank,
  ]
}

test "a divider has three or more of one mark, and only spaces between them" {
  expect role_of(each("- - -", "* * *", "-   --", "* ** *", "---")) is :text(_)
  expect role_of(each("- -", "* *", "+ + +", "- * *", "- - - A", "- -\t-")) is :entry(_)
}

test is_marked_breaking {
  "BREAKING: exit with 2"          => true
  "BREAKING"                       => true
  "**Breaking:** exit with 2"      => true
  "**bREAKING CHANGE**"            => true
  "Breaking out of a loop is safe" => false
  "breaking: exit with 2"          => false
  "*Breaking* exit with 2"         => false
  "Not BREAKING"                   => false
}

fn warns(line: Str) -> Bool { role_of(line).warns() }

test warns {
  "UNBREAKING"               => true
  "\tA Breaking change"      => true
  "- Breaking Changes"       => true
  "- non-breaking: A"        => true
  "[bREAKING]"               => true
  "* *breaking*"             => true
  "- A <!-- BREAKING -->"    => true
  "```BREAKING``` is a mark" => true
  "- A breaking change"      => false
  "- Breaking CHANGE"        => false
  "- Breaking : A"           => false
  "- Breaking"               => false
  "### Breaking changes"     => false
  "## [1.4.2] BREAKING"      => false
  "<!-- --> BREAKING"        => false
  "~~~ BREAKING"             => false
}

fn misspelled_version(line: Str) -> Text? {
  role_of(line).misspelled_version().map(version => version.text())
}

test misspelled_version {
  "#[v2.0.0-rc.1+ci.7]: A" => "2.0.0-rc.1+ci.7"
  "\u{feff} #\t2.0.0\r"    => "2.0.0"
  "# v[2.0.0]"             => none
  "# V2.0.0"               => none
  "# 2.0.0: A"             => none
  "# # 2.0.0"              => none
  "2.0.0"                  => none
  "### 2.0.0"              => none
}
