// A changelog spells out these words, so renaming a kind would break its readers.
test "a kind is read from its name" {
  expect Kind.from_name("breaking") == :breaking
  expect Kind.from_name("feature") == :feature
  expect Kind.from_name("fix") == :fix
  expect Kind.from_name("internal") == :internal
}

test "no other word is a kind" {
  expect Kind.from_name(each("", "Fix", "BREAKING", " fix", "fix\n", "feat", "fixes", "0")) is none
}

test "there are just the four kinds, and each prints as its name" {
  expect Kind.all.map(kind => "{kind}") == ["breaking", "feature", "fix", "internal"]
}
