const largest = 9223372036854775807

fn entries_of(kinds: [Kind]) -> List<Entry> {
  kinds.map(kind => Entry { kind, summary: kind.name })
}

fn after(
  last: Str,
  kinds: [Kind],
  channel: Str? = none,
  build: Str? = none,
  target: Str? = none,
) -> Text {
  next(Version.parse(last), entries_of(kinds), channel, build, target).version.text()
}

test "the most serious entry raises its number, and zeroes the later ones" {
  expect after("1.4.2", [:fix]) == "1.4.3"
  expect after("1.4.2", [:internal, :fix, :fix]) == "1.4.3"
  expect after("1.9.2", [:fix, :feature]) == "1.10.0"
  expect after("1.4.2", [:feature, :breaking, :fix]) == "2.0.0"
  expect after("1.0.0", [:breaking]) == "2.0.0"
}

test "below 1.0.0, a breaking change raises only the minor number" {
  expect after("0.4.2", [:breaking]) == "0.5.0"
  expect after("0.0.3", [:breaking]) == "0.1.0"
  expect after("0.4.2", [:feature]) == "0.5.0"
  expect after("0.0.0", [:fix]) == "0.0.1"
}

test "a pre-release becomes final if its numbers have room for the changes" {
  expect after("2.0.0-rc.3", [each(Kind.breaking, :feature, :fix)]) == "2.0.0"
  expect after("1.0.0-rc.1", [:breaking]) == "1.0.0"
  expect after("1.3.0-rc.1", [:feature]) == "1.3.0"
  expect after("0.3.0-rc.1", [:breaking]) == "0.3.0"
  expect after("1.3.1-rc.1", [:fix]) == "1.3.1"
}

test "a placeholder or git's description of a commit is read as any other pre-release" {
  expect after("0.0.0-development", [each(Kind.breaking, :feature, :fix)]) == "0.0.0"
  expect after("1.4.2-3-gabc1234", [:fix]) == "1.4.2"
}

test "a pre-release is passed over if the changes outgrow it" {
  expect after("1.3.0-rc.1", [:breaking]) == "2.0.0"
  expect after("1.0.1-rc.1", [:breaking]) == "2.0.0"
  expect after("1.3.1-rc.1", [:feature]) == "1.4.0"
  expect after("0.3.1-rc.1", [:breaking]) == "0.4.0"
}

test "the first of the most serious entries decides, even where a feature gives the same version" {
  entries = [
    Entry { kind: :feature, summary: "Add --json" },
    Entry { kind: :breaking, summary: "Remove --xml" },
    Entry { kind: :breaking, summary: "Rename --out" },
  ]

  release = next(Version.parse(each("1.4.2", "0.4.2")), entries)
  expect release.entry_index == 1 and release.decided_by.summary == "Remove --xml"
}

test "nothing, or only internal changes, can't be released" {
  last = each("1.4.2", "0.4.2", "2.0.0-rc.1")
  expect after(last, []) fails Refusal.no_entries
  expect after(last, [:internal, :internal]) fails Refusal.only_internal
}

test "a number never wraps around" {
  expect after("{largest}.0.0", [:breaking]) fails Refusal.number_too_large
  expect after("1.{largest}.0", [:feature]) fails Refusal.number_too_large
  expect after("1.0.{largest}", [:fix]) fails Refusal.number_too_large
  expect after("1.{largest}.{largest}", [:breaking]) == "2.0.0"
}

test "a pre-release of a new version starts at 1" {
  expect after("1.4.2", [:breaking], "rc") == "2.0.0-rc.1"
  expect after("0.4.2", [:breaking], "alpha") == "0.5.0-alpha.1"
  expect after("1.4.3-rc.7", [:feature], "rc") == "1.5.0-rc.1"
  expect after("1.5.0-rc.7", [:breaking], "alpha") == "2.0.0-alpha.1"
}

test "internal changes can make a pre-release, but no changes can't" {
  expect after("1.4.2", [:internal], "dev") == "1.4.3-dev.1"
  expect after("2.0.0-rc.1", [:internal], "rc") == "2.0.0-rc.2"
  expect after(each("2.0.0-rc.1", "2.0.0-beta.3"), [], "rc") fails Refusal.no_entries
}

test "continuing a pre-release adds one to its counter" {
  expect after("2.0.0-rc.9", [each(Kind.all)], "rc") == "2.0.0-rc.10"
  expect after("2.0.0-rc.0", [:fix], "rc") == "2.0.0-rc.1"
}

test "switching channels restarts the counter" {
  expect after("2.0.0-alpha.7", [:fix], "beta") == "2.0.0-beta.1"
  expect after("2.0.0-beta.7", [:fix], "beta2") == "2.0.0-beta2.1"
}

test "a switch to a channel that sorts lower is refused" {
  expect after("2.0.0-rc.2", [:fix], each("beta", "r", "RC")) fails Refusal.channel_goes_backward
  expect after("1.4.3-dev.1", [:fix], each("alpha", "beta")) fails Refusal.channel_goes_backward
}

test "pre-releases that other tools made are followed where that's possible" {
  expect after("1.0.0-rc", [:fix], "rc") == "1.0.0-rc.1"
  expect after("1.0.0-rc.3.linux", [:fix], "rc") == "1.0.0-rc.4"
  expect after("1.0.0-9.3.7", [:fix], "1st") == "1.0.0-1st.1"
  expect after(
    each("1.0.0-rc.final", "1.0.0-rc1"),
    [:fix],
    "rc",
  ) fails Refusal.channel_goes_backward
}

test "a counter never wraps around" {
  expect after("1.0.0-rc.{largest - 1}", [:fix], "rc") == "1.0.0-rc.{largest}"
  expect after("1.0.0-rc.{largest}", [:fix], "rc") fails Refusal.number_too_large
  expect after("1.0.0-rc.{largest}0", [:fix], "rc") fails Refusal.number_too_large
  expect after("1.0.0-beta.{largest}0", [:fix], "rc") == "1.0.0-rc.1"
}

test "a channel is one word" {
  expect after(
    "1.4.2",
    [:fix],
    each("", "7", "rc.1", "r c", "rc+1", "bêta"),
  ) fails Refusal.bad_channel
}

test "the last version's build metadata is dropped" {
  expect after("1.4.2+old.7", [:fix]) == "1.4.3"
  expect after("2.0.0-rc.1+old.7", [:fix]) == "2.0.0"
  expect after("2.0.0-rc.1+old.7", [:fix], "rc") == "2.0.0-rc.2"
}

test "build metadata that's asked for is attached" {
  expect after("1.4.2+old.7", [:fix], build: "linux-arm.007") == "1.4.3+linux-arm.007"
  expect after("1.4.2", [:fix], "rc", "sha.5114f85") == "1.4.3-rc.1+sha.5114f85"
}

expect after("1.4.2", [:internal], build: "7") fails Refusal.only_internal

test "malformed build metadata is refused" {
  expect after("1.4.2", [:fix], build: each("", "+a", "a.", "a..b", "a/b")) fails Refusal.bad_build
}

test "a target takes a project to 1.0.0, and the same entry decides" {
  last = Version.parse("0.9.3")
  stable = next(last, entries_of([:fix, :feature]), target: "1.0.0")
  expect stable.version.text() == "1.0.0" and stable.entry_index == 1
  expect after("0.9.3", [:fix, :feature]) == "0.10.0"

  breaking = next(last, entries_of([:fix, :feature, :breaking]), target: "1.0.0")
  expect breaking.version.text() == "1.0.0" and breaking.entry_index == 2
}

test "a target is reached by way of release candidates" {
  expect after("0.9.3", [:feature], "rc", "ci.7", "1.0.0") == "1.0.0-rc.1+ci.7"
  expect after("1.0.0-rc.1+ci.7", [:fix], "rc", target: "1.0.0") == "1.0.0-rc.2"
  expect after("1.0.0-rc.2", [:fix], target: each(none, "1.0.0")) == "1.0.0"
}

test "a target's new numbers restart the counter, and the same ones can't go to a lower channel" {
  expect after("0.10.0-rc.2", [:fix], "rc", target: "1.0.0") == "1.0.0-rc.1"
  expect after("0.10.0-rc.2", [:fix], "beta", target: "1.0.0") == "1.0.0-beta.1"
  expect after("1.0.0-rc.2", [:fix], "beta", target: "1.0.0") fails Refusal.channel_goes_backward
}

test "a target can skip numbers" {
  target = each("1.4.4", "3.2.0", "1.4.3")
  expect after("1.4.2+ci.88", [:fix], target: target) == target
}

test "a target can be used where the entries' own numbers would be too large" {
  expect after("1.4.{largest}", [:fix], target: "1.5.0") == "1.5.0"
  expect after("0.{largest}.0", [each(Kind.breaking, :feature)], target: "1.0.0") == "1.0.0"
  expect after("1.4.2", [:fix], target: "{largest}.0.0") == "{largest}.0.0"
}

test "a target is three numbers alone" {
  target = each(
    "v1.0.0",
    "1.0",
    "1.00.0",
    "1.0.0-rc.1",
    "1.0.0+ci.7",
    "9223372036854775808.0.0",
    "",
    "1.0.0\n",
  )
  expect after("0.9.3", [:fix], target: target) fails Refusal.bad_target
}

test "a misspelled target is reported after bad build metadata, and before having no entries" {
  expect after("0.9.3", [], target: "1.0") fails Refusal.bad_target
  expect after("0.9.3", [], build: "a..b", target: "1.0") fails Refusal.bad_build
  expect after("0.9.3", [], target: "1.0.0") fails Refusal.no_entries
}

test "a target can't repeat a version or go back" {
  (last, target) =
    each(("1.4.2", "1.4.2"), ("1.4.2+ci.88", "1.4.2"), ("1.4.2", "0.9.9"), ("2.0.0-rc.1", "1.9.0"))
  expect after(
    last,
    [each(Kind.breaking, :fix)],
    each(none, "rc"),
    target: target,
  ) fails Refusal.target_not_above_last
}

test "a target can't make a breaking change compatible, or a feature a patch" {
  (last, kind, too_low, lowest) = each(
    ("1.4.2", Kind.breaking, "1.99.0", "2.0.0"),
    ("1.4.2", Kind.feature, "1.4.99", "1.5.0"),
    ("0.9.3", Kind.breaking, "0.9.4", "0.10.0"),
    ("1.5.0-rc.1", Kind.breaking, "1.5.0", "2.0.0"),
    ("3.2.0-rc.1", Kind.breaking, "3.2.0", "4.0.0"),
    ("1.4.3-rc.1", Kind.feature, "1.4.3", "1.5.0"),
  )

  expect after(
    last,
    [:fix, kind],
    each(none, "rc"),
    target: too_low,
  ) fails Refusal.target_hides_change
  expect after(last, [:fix, kind], target: lowest) == lowest
}

test "a target doesn't make a release of internal changes alone" {
  expect after("0.9.3", [:internal], target: "1.0.0") fails Refusal.only_internal
  expect after("0.9.3", [:internal], "rc", target: "1.0.0") == "1.0.0-rc.1"
}

// A build log shows these. The match has no `else`, so a new refusal has to be added here.
test "each refusal has a message that says what was wrong" {
  refusal = each(Refusal.all)
  expect "{refusal}" == match refusal {
    :bad_channel =>
      "a channel must be one word of ASCII letters, digits or hyphens, and not just digits"
    :bad_build =>
      "build metadata must be ASCII letters, digits or hyphens with single dots between them"
    :bad_target =>
      "a target must be three numbers alone, as in 1.0.0, in ASCII digits with no leading zero, "
        + "and none can be more than 9223372036854775807"
    :no_entries => "there are no changelog entries to release"
    :only_internal => "internal changes alone can only make a pre-release"
    :target_not_above_last => "that target wouldn't give a version above the last one"
    :target_hides_change =>
      "that target could send out a breaking change as a compatible upgrade, or a feature as a "
        + "patch"
    :number_too_large => "the next version would need a number above 9223372036854775807"
    :channel_goes_backward => "starting that channel would give a version below the last one"
  }
}

test "a letter outside ASCII in a channel or in build metadata is explained" {
  expect after("1.4.2", [:fix], "bêta") fails refusal and "{refusal}".contains("ASCII")
  expect after("1.4.2", [:fix], build: "zürich") fails refusal and "{refusal}".contains("ASCII")
}

// Each place where a user writes part of a version, and each way to misspell that part.
type Field = patch | pre_release | old_build | channel | new_build
type Misspelling = stray_character | leading_zero | doubled_dot
type StrayCharacter = Char where it is not '0'..='9' | 'a'..='z' | 'A'..='Z' | '-' | '.' | '+'

// What a message has to say for the user to mend it, or none if that spelling is allowed there.
table broken_rule(field: Field, misspelling: Misspelling) -> Str? {
  :patch                 | :stray_character => "ASCII digits"
  _                      | :stray_character => "ASCII letters, digits or hyphens"
  :patch or :pre_release | :leading_zero    => "no leading zero"
  :channel               | :leading_zero    => "not just digits"
  _                      | :leading_zero    => none
  :patch                 | :doubled_dot     => "three numbers"
  :channel               | :doubled_dot     => "one word"
  _                      | :doubled_dot     => "single dots"
}

fn complaint_about(field: Field, part: Str) -> Text? {
  _ = match field {
    :patch => after("1.4.{part}", [:fix])
    :pre_release => after("1.4.2-rc.{part}", [:fix])
    :old_build => after("1.4.2+{part}", [:fix])
    :channel => after("1.4.2", [:fix], channel: part)
    :new_build => after("1.4.2", [:fix], build: part)
  } catch failure {
    return "{failure}"
  }

  none
}

test "a message names the rule that the input broke" (number: u32, stray: StrayCharacter) {
  for misspelling in Misspelling.all {
    part = match misspelling {
      :stray_character => "{number}{stray}"
      :leading_zero => "0{number}"
      :doubled_dot => "{number}..{number}"
    }

    for field in Field.all {
      complaint = complaint_about(field, part)
      if broken_rule(field, misspelling) is some(rule) {
        expect complaint is some(message) and message.contains(rule)
      } else {
        expect complaint is none
      }
    }
  }
}

// A few channels, so that a history often continues one.
type Channel = alpha | beta | rc
type Attempt { kinds: List<Kind>, channel: Channel?, has_build: Bool }

// The model knows nothing of pre-release numbers. It raises the last stable version by everything
// that has changed since, as a person would, and counts the pre-releases that it has seen.
test "a whole history of releases matches a simple model" (
  is_below_one: Bool,
  attempts: List<Attempt>,
) {
  var stable = if is_below_one { (0, 4, 2) } else { (1, 4, 2) }
  var last = "{stable.0}.{stable.1}.{stable.2}"
  var unreleased = List<Kind>(), published = List<((Int, Int, Int), Channel)>()

  for attempt in attempts {
    changes = unreleased + attempt.kinds
    numbers = if changes.has(:breaking) and stable.0 > 0 {
      (stable.0 + 1, 0, 0)
    } else if changes.has(:breaking) or changes.has(:feature) {
      (stable.0, stable.1 + 1, 0)
    } else {
      (stable.0, stable.1, stable.2 + 1)
    }

    var expected = "{numbers.0}.{numbers.1}.{numbers.2}", refusal: Refusal? = none
    if attempt.kinds.is_empty() {
      refusal = :no_entries
    } else if attempt.channel is some(channel) {
      if published.any(seen => seen.0 == numbers and Int(seen.1) > Int(channel)) {
        refusal = :channel_goes_backward
      }

      expected += "-{channel.name}.{published.count(seen => seen == (numbers, channel)) + 1}"
    } else if attempt.kinds.all(kind => kind == :internal) {
      refusal = :only_internal
    }

    build: Str? = if attempt.has_build { "ci.7" } else { none }
    if attempt.has_build { expected += "+ci.7" }

    previous = Version.parse(last)
    release = next(previous, entries_of(attempt.kinds), attempt.channel?.name, build) catch actual {
      expect actual == refusal
      continue
    }

    last = release.version.text()
    expect refusal is none and last == expected
    if attempt.channel is some(channel) {
      published.push((numbers, channel))
      unreleased = changes
    } else {
      stable = numbers
      unreleased = []
    }
  }
}
