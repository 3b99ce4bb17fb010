test "a version is read into its parts" {
  expect Version.parse("1.4.2") == Version { major: 1, minor: 4, patch: 2 }
  expect Version.parse("2.0.10-rc-x.1+linux-arm.007") == Version {
    major: 2,
    minor: 0,
    patch: 10,
    pre_release: ["rc-x", "1"],
    build: ["linux-arm", "007"],
  }
}

test "a hyphen in build metadata doesn't start a pre-release" {
  expect Version.parse("1.0.0+a-b") == Version { major: 1, minor: 0, patch: 0, build: ["a-b"] }
}

test "a valid version prints as it was written" {
  text = each(
    "0.0.0",
    "10.20.30",
    "1.0.0-alpha",
    "1.0.0-0.3.7",
    "1.0.0-x-y-z.--",
    "1.0.0--",
    "1.0.0-0a.00a",
    "1.0.0-alpha+001",
    "1.0.0+21AF26D3----117B344092BD",
    "1.0.0-rc.99999999999999999999999999",
    "9223372036854775807.9223372036854775807.9223372036854775807",
  )

  expect "{Version.parse(text)}" == text
}

test "a version has three numbers" {
  expect Version.parse(
    each("", "1", "1.2", "1.2.3.4", "1.2-rc.1", "-1.2.3", "+1.2.3")
  ) fails :not_three_numbers
}

test "a number is plain digits" {
  expect Version.parse(
    each("v1.2.3", " 1.2.3", "1.2.3\n", "01.2.3", "1.00.3", "1..3", "1.2.x", "1.2.٣")
  ) fails :bad_number
}

expect Version.parse("9223372036854775808.0.0") fails :number_too_large

test "a malformed pre-release is refused" {
  expect Version.parse(
    "1.2.3-{each("", "rc.", ".rc", "rc..1", "rc.01", "r_c", "bêta", "+b")}"
  ) fails :bad_pre_release
}

test "malformed build metadata is refused" {
  expect Version.parse("1.2.3+{each("", "a.", "a..b", "a+b", "a b", "é")}") fails :bad_build
}

test "of several faults, a wrong count of numbers is reported, or else the leftmost" {
  too_large = "9223372036854775808"
  expect Version.parse(each("v1.2-+", "01.{too_large}.3.4-+")) fails :not_three_numbers
  expect Version.parse(each("01.{too_large}.3-+", "1.x.{too_large}-+", "1.2.-+")) fails :bad_number
  expect Version.parse("{too_large}.02.3-+") fails :number_too_large
  expect Version.parse("1.{too_large}.x-+") fails :number_too_large
  expect Version.parse("1.2.{too_large}-+") fails :number_too_large
  expect Version.parse("1.2.3-rc.01+a..b") fails :bad_pre_release
}

test "a number that's both malformed and too large is reported as malformed" {
  expect Version.parse(
    each("09223372036854775808.0.0", "9223372036854775808x.0.0")
  ) fails :bad_number
}

// A build log shows these. The match has no `else`, so a new fault has to be added here.
test "each fault has a message that says what was wrong" {
  fault = each(InvalidVersion.all)
  expect "{fault}" == match fault {
    :not_three_numbers => "a version needs three numbers, as in 1.4.2"
    :bad_number => "a version's numbers must be ASCII digits, with no leading zero"
    :number_too_large => "a version's numbers can't be more than 9223372036854775807"
    :bad_pre_release =>
      "a pre-release must be ASCII letters, digits or hyphens with single dots between them, "
        + "and its numbers must have no leading zero"
    :bad_build =>
      "build metadata must be ASCII letters, digits or hyphens with single dots between them"
  }
}

test "a padded counter, or a letter or digit outside ASCII, is explained" {
  (text, explanation) = each(
    ("1.4.2-rc.01", "leading zero"),
    ("1.4.2-bêta.1", "ASCII"),
    ("1.4.2+zürich", "ASCII"),
    ("1.4.２", "ASCII"),
  )

  expect Version.parse(text) fails fault and "{fault}".contains(explanation)
}

test "any version reads back from its text" (version: Version) {
  expect Version.parse(version.text()) == version
}

// This has the examples in section 11 of Semantic Versioning 2.0.0.
const ascending: List<Text> = [
  "0.9.10",
  "0.10.0",
  "1.0.0-9",
  "1.0.0-10",
  "1.0.0-99999999999999999999",
  "1.0.0-100000000000000000000",
  "1.0.0--",
  "1.0.0-10a",
  "1.0.0-9a",
  "1.0.0-RC",
  "1.0.0-alpha",
  "1.0.0-alpha.1",
  "1.0.0-alpha.beta",
  "1.0.0-beta",
  "1.0.0-beta.2",
  "1.0.0-beta.11",
  "1.0.0-rc.1",
  "1.0.0",
  "2.0.0",
  "2.1.0",
  "2.1.1",
]

test "versions are ordered as the standard says, whatever their build metadata" {
  for i, left in ascending {
    for j, right in ascending {
      expect Version.parse(left).precedes(Version.parse(right)) == (i < j)
      expect Version.parse("{left}+1").precedes(Version.parse("{right}+2")) == (i < j)
    }
  }
}
