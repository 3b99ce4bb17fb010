#!/usr/bin/env python3
"""Adds the package to an empty project, as README.md says to, and tries programs that use it."""

import re
import subprocess
import tempfile
import unittest
from datetime import datetime, timezone
from pathlib import Path

PACKAGE = Path(__file__).resolve().parent.parent
README = (PACKAGE / "README.md").read_text()


def readme_table(first_heading):
    """Returns the rows of one of README.md's tables, as lists of cells without backticks."""
    pattern = rf"^\| `?{first_heading}`? \|.*\n.*\n((?:\|.*\n)+)"
    [rows] = re.findall(pattern, README, re.M)
    return [[cell.strip(" `") for cell in row.split("|")[1:-1]] for row in rows.splitlines()]


def readme_blocks(language):
    return re.findall(rf"^```{language}\n(.*?)^```$", README, re.M | re.S)


def promised_output(example):
    return re.findall(r"Console\.print\(.*\)  // (.*)", example)


def today():
    return datetime.now(timezone.utc).date().isoformat()


class AsAUser(unittest.TestCase):
    def setUp(self):
        folder = tempfile.TemporaryDirectory()
        self.addCleanup(folder.cleanup)
        self.project = Path(folder.name)
        language = (PACKAGE / "package.stet").read_text().splitlines()[0]
        (self.project / "package.stet").write_text(language + "\n")

        [name] = re.findall(r"`stet add PATH/TO/bumper (\S+)`", README)
        added = self.stet("add", PACKAGE, name)
        self.assertEqual(added.returncode, 0, added.stdout + added.stderr)

    def stet(self, *args):
        return subprocess.run(
            ["stet", *args], cwd=self.project, capture_output=True, text=True, timeout=300
        )

    def run_program(self, source):
        (self.project / "main.stet").write_text(source)
        return self.stet("run", "main.stet")

    def assert_prints(self, source, lines):
        ran = self.run_program(source)
        self.assertEqual(ran.returncode, 0, ran.stdout + ran.stderr)
        self.assertEqual(ran.stdout.splitlines(), lines)

    def save_script(self, source):
        (self.project / "src").mkdir(exist_ok=True)
        (self.project / "src/main.stet").write_text(source)

    def assert_release_prints(self, source, lines):
        self.save_script(source)
        released = self.stet("release")
        self.assertEqual(released.returncode, 0, released.stdout + released.stderr)

        ran = subprocess.run(
            [self.project / "out/main"],
            cwd=self.project, capture_output=True, text=True, timeout=120,
        )
        self.assertEqual((ran.returncode, ran.stdout.splitlines()), (0, lines), ran.stderr)

    def test_the_first_readme_example_cuts_its_changelog_once_and_is_released(self):
        script = readme_blocks("stet")[0]
        before, after = readme_blocks("markdown")
        changelog = self.project / "CHANGELOG.md"
        changelog.write_text(before)
        self.save_script(script)

        # The script reads the clock, and midnight may pass while it runs.
        first_day = today()
        ran = self.stet("run")
        saved = changelog.read_text()
        self.assertEqual((ran.returncode, ran.stdout.splitlines()), (0, promised_output(script)))
        self.assertIn(saved, [after.replace("2027-01-07", day) for day in (first_day, today())])

        again = self.stet("run")
        self.assertEqual((again.returncode, changelog.read_text()), (1, saved))
        self.assertIn("error: there are no changelog entries to release", again.stderr)

        changelog.write_text(before)
        self.stet("needs", "--fix")
        self.assert_release_prints(script, promised_output(script))
        self.assertIn("## [1.5.0] - ", changelog.read_text())

    def test_the_other_readme_examples_are_released_and_print_what_their_comments_say(self):
        examples = readme_blocks("stet")[1:]
        self.assertEqual(len(examples), 2)
        for example in examples:
            promised = promised_output(example)
            self.assertTrue(promised)
            self.assert_release_prints(example, promised)

    def test_a_script_that_cuts_a_release_and_must_not_panic_is_released(self):
        self.assert_release_prints("""\
must not panic

import tools/bumper

fn main() {
  changelog = "## [Unreleased]\\n### Added\\n- Add --json\\n## [1.4.2]"
  Console.print("{bumper.cut_release(changelog, "2027-01-07").version}")
}
""", ["1.5.0"])

    def test_a_script_that_makes_every_call_with_any_arguments_is_released(self):
        source = """\
must not panic
must terminate

import tools/bumper { Entry, Kind, Version }

fn argument(index: Int) -> Text? { Env.args().get(index).map(text => copy Str(text)) }

fn main() {
  last = Version.parse(argument(0) else "1.4.2")
  kind = Kind.from_name(argument(1) else "fix") else return
  (channel, build, target) = (argument(2), argument(3), argument(4))
  release = bumper.next(last, [Entry { kind, summary: "A" }], channel, build, target)
  Console.print("{release.version} {last.precedes(release.version)}")

  text = argument(5) else "## [Unreleased]\\n### Added\\n- A"
  cut = bumper.cut_release(text, argument(6) else "2027-01-07", channel, build, target)
  Console.print("{cut.version}")
}
"""
        for call, _ in readme_table("Call"):
            self.assertIn(re.search(r"\w+\(", call).group(), source)

        self.assert_release_prints(source, ["1.4.3 true", "0.1.0"])

    def test_each_row_of_the_readme_gives_its_next_version(self):
        calls, versions = "", []
        for last, kinds, channel, version, _ in readme_table("Last"):
            channel_argument = f'"{channel}"' if channel else "none"
            for kind in re.split(", | or ", kinds):
                calls += f'  show("{last}", "{kind}", {channel_argument})\n'
                versions.append(version)

        self.assert_prints("""\
import tools/bumper { Entry, Kind, Version }

fn show(last: Str, word: Str, channel: Str?) {
  kind = Kind.from_name(word) else panic("the README names a kind that doesn't exist")
  release = bumper.next(Version.parse(last), [Entry { kind, summary: "" }], channel)
  Console.print("{release.version}")
}

fn main() {
""" + calls + "}\n", versions)

    def test_each_group_in_the_readme_gives_its_kind(self):
        calls, kinds = "", []
        for groups, kind in readme_table("Group"):
            for group in re.split(", | or ", groups):
                calls += f'  show("{group}")\n'
                kinds.append(kind)

        self.assert_prints("""\
import tools/bumper

fn show(group: Str) {
  release = bumper.cut_release("## [Unreleased]\\n### {group}\\n- A", "2027-01-07", "rc")
  Console.print(release.decided_by.kind.name)
}

fn main() {
""" + calls + "}\n", kinds)

    def test_each_malformed_version_in_the_readme_gets_its_fault(self):
        rows = readme_table("InvalidVersion")
        calls = "".join(f'  show("{example}")\n' for _, _, example in rows)
        self.assert_prints("""\
import tools/bumper { Version }

fn show(text: Str) {
  _ = Version.parse(text) catch fault { Console.print(fault.name) }
}

fn main() {
""" + calls + "}\n", [fault for fault, _, _ in rows])

    def test_the_readme_lists_every_refusal_and_fault(self):
        self.assert_prints("""\
import tools/bumper { InvalidVersion, Refusal }

fn main() {
  for refusal in Refusal.all { Console.print(refusal.name) }
  for fault in InvalidVersion.all { Console.print(fault.name) }
}
""", [row[0] for row in readme_table("Refusal") + readme_table("InvalidVersion")])

    def test_an_uncaught_refusal_stops_the_build_with_its_message(self):
        ran = self.run_program("""\
import tools/bumper { Version }

fn main() { _ = bumper.next(Version.parse("1.4.2"), []) }
""")
        self.assertEqual(ran.returncode, 1)
        self.assertIn("error: there are no changelog entries to release", ran.stderr.splitlines())

    def test_an_uncaught_parse_error_stops_the_build_with_its_message(self):
        ran = self.run_program("""\
import tools/bumper { Version }

fn main() { _ = Version.parse("1.4") }
""")
        self.assertEqual(ran.returncode, 1)
        self.assertIn("error: a version needs three numbers, as in 1.4.2", ran.stderr.splitlines())

    def test_a_fault_in_a_changelog_gives_its_line_to_the_caller_and_the_log(self):
        ran = self.run_program("""\
import tools/bumper { InvalidChangelog }

fn main() {
  text = "## [Unreleased]\\n- A"
  _ = bumper.cut_release(text, "2027-01-07") catch InvalidChangelog.entry_outside_group(line) {
    Console.print("{line}")
  }

  _ = bumper.cut_release(text, "2027-01-07")
}
""")
        self.assertEqual((ran.returncode, ran.stdout), (1, "2\n"), ran.stderr)
        self.assertIn("line 2: an entry must be in a group, such as ### Fixed", ran.stderr)

    def test_a_malformed_version_cannot_be_made_from_its_fields(self):
        # Every proof takes this for granted. The compiler can't tell that `zero` is 0.
        for mistake in [
            "version = Version { major: zero - 1, minor: 0, patch: 0 }",
            'version = Version { ..version, pre_release: ["0{zero}"] }',
            'version.pre_release[0].add(".{zero}")',
            'version.build.push("ci+{zero}")',
        ]:
            with self.subTest(mistake):
                ran = self.run_program("""\
import tools/bumper { Version }

fn main() {
  zero = Env.args().size
  var version = Version.parse("1.4.2-rc.1")
  Console.print("{version}")
  """ + mistake + """
  Console.print("{version}")
}
""")
                self.assertEqual((ran.returncode, ran.stdout), (101, "1.4.2-rc.1\n"), ran.stderr)
                self.assertIn("doesn't meet its type's `where` clause", ran.stderr)

    def test_a_million_entries_and_identifiers_are_handled(self):
        # The proofs don't limit time. Work that grew with the square of these sizes would time out.
        self.assert_prints("""\
import tools/bumper { Entry, Version }

fn main() {
  size = 1_000_000
  dotted = "x.".repeat(size) + "9".repeat(size)
  text = "1.5.0-rc.7.{dotted}+{dotted}"
  last = Version.parse(text)
  Console.print("prints back: {last.text() == text}")
  Console.print("is lower: {last.precedes(Version.parse("1.5.0-rc.7.{dotted}0"))}")

  var entries = List.filled(size, Entry { kind: :fix, summary: "Handle empty files" })
  entries.push(Entry { kind: :feature, summary: "Add --json" })
  release = bumper.next(last, entries, channel: "rc", build: dotted)
  Console.print("is next: {release.version.text() == "1.5.0-rc.8+{dotted}"}")
  Console.print("decided by: {release.entry_index}")

  Console.print("{bumper.next(last, entries, target: "2.0.0").version}")
  _ = bumper.next(last, entries, target: text) catch refusal { Console.print(refusal.name) }
}
""", [
            "prints back: true", "is lower: true", "is next: true", "decided by: 1000000",
            "2.0.0", "bad_target",
        ])

    def test_a_changelog_of_a_third_of_a_million_lines_is_cut_in_a_few_seconds(self):
        self.assert_prints("""\
import tools/bumper

fn main() {
  var text = "## [Unreleased]\\n### Fixed\\n" + "- A fix\\n".repeat(100_000)
  text += "### Added\\n- A feature\\n"
  for patch in reverse 0..20_000 {
    text += "## [1.0.{patch}]\\n### Fixed\\n" + "- An old fix\\n".repeat(10)
  }

  start = Clock.monotonic()
  release = bumper.cut_release(text, "2027-01-07")
  Console.print("in time: {Clock.monotonic() - start < 5s}")
  Console.print("{release.version} by line {release.line_number}: {release.decided_by.summary}")
  expected = text.replace("[Unreleased]\\n", "[Unreleased]\\n\\n## [1.1.0] - 2027-01-07\\n")
  Console.print("is kept: {release.text == expected}")

  targeted = bumper.cut_release(text, "2027-01-07", target: "3.2.0")
  Console.print("has target: {targeted.text == expected.replace("[1.1.0]", "[3.2.0]")}")
}
""", ["in time: true", "1.1.0 by line 100004: A feature", "is kept: true", "has target: true"])


if __name__ == "__main__":
    unittest.main()
