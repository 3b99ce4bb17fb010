import ./lines { classify }

const heading = "## [1.5.0] - 2027-01-07"

fn with_release(text: Str) -> Text {
  lines = classify(text)
  unreleased_index =
    lines.find_where(line => line.role is :section(_)) else panic("it needs a section")
  add_release(lines, unreleased_index, Version.parse("1.5.0"), "2027-01-07")
}

test "a blank line and the heading go directly after the Unreleased heading" {
  expect with_release("\u{feff}## [unreleased]  \nText\n")
    == "\u{feff}## [unreleased]  \n\n{heading}\nText\n"
}

test "the link's tags have a v only if the old one had" {
  v = each("", "v")
  expect with_release("## [Unreleased]\n[Unreleased]: /a/compare/b/compare/{v}1.4.2+ci.8...HEAD\n")
    == "## [Unreleased]\n\n{heading}\n[Unreleased]: /a/compare/b/compare/{v}1.5.0...HEAD\n"
      + "[1.5.0]: /a/compare/b/compare/{v}1.4.2+ci.8...{v}1.5.0\n"
}

test "only the first link changes, wherever it stands, and it keeps its spelling" {
  link = "[UNRELEASED]: u/compare/0.1.0...HEAD \t"
  expect with_release("{link}\n## [Unreleased]\n{link}\n")
    == "[UNRELEASED]: u/compare/1.5.0...HEAD \t\n[1.5.0]: u/compare/0.1.0...1.5.0\n"
      + "## [Unreleased]\n\n{heading}\n{link}\n"
}

test "a line that only resembles the link is passed over" {
  other = each(
    "[Unreleased]: u/compare/main...HEAD",
    "[Unreleased]: u/compare/V1.4.2...HEAD",
    "[Unreleased]: u/compare/vv1.4.2...HEAD",
    "[Unreleased]: u/compare/v1.4...HEAD",
    "[Unreleased]: u/compare/v1.4.2..HEAD",
    "[Unreleased]: u/compare/v1.4.2...head",
    "[Unreleased]: u/compare/v1.4.2...main",
    "[Unreleased]: u/compare/app-v1.4.2...HEAD",
    "[Unreleased]: u/compare/v1.4.2...HEAD \"Title\"",
    "[Unreleased]: <u/compare/v1.4.2...HEAD>",
    "[Unreleased]: u/compare/v1.4.2...HEAD?w=1",
    "[Unreleased]: u/commits/v1.4.2...HEAD",
    "[Unreleased]:u/compare/v1.4.2...HEAD",
    " [Unreleased]: u/compare/v1.4.2...HEAD",
    "[Next]: u/compare/v1.4.2...HEAD",
    "```\n[Unreleased]: u/compare/v1.4.2...HEAD\n```",
    "<!--\n[Unreleased]: u/compare/v1.4.2...HEAD\n-->",
  )

  expect with_release("## [Unreleased]\n{other}\n") == "## [Unreleased]\n\n{heading}\n{other}\n"
  expect with_release("## [Unreleased]\n{other}\n[Unreleased]: u/compare/1.4.2...HEAD")
    == "## [Unreleased]\n\n{heading}\n{other}\n[Unreleased]: u/compare/1.5.0...HEAD\n"
      + "[1.5.0]: u/compare/1.4.2...1.5.0"
}

test "added lines end as the first line does, and the others keep their endings" {
  first = each("\n", "\r\n")
  other = each("\n", "\r\n")
  expect with_release(
    "# Log{first}## [Unreleased]{other}[Unreleased]: u/compare/1.4.2...HEAD{other}"
  )
    == "# Log{first}## [Unreleased]{other}{first}{heading}{first}"
      + "[Unreleased]: u/compare/1.5.0...HEAD{other}[1.5.0]: u/compare/1.4.2...1.5.0{first}"
}

test "a text that ends with its link, and no line ending, stays without one" {
  end = each("\n", "\r\n")
  expect with_release("## [Unreleased]{end}[Unreleased]: u/compare/1.4.2...HEAD")
    == "## [Unreleased]{end}{end}{heading}{end}[Unreleased]: u/compare/1.5.0...HEAD{end}"
      + "[1.5.0]: u/compare/1.4.2...1.5.0"
}
