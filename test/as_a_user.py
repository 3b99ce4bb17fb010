#!/usr/bin/env python3
"""Adds the package to an empty project, as README.md says to, and runs programs that use it."""

import re
import subprocess
import tempfile
import unittest
from pathlib import Path

PACKAGE = Path(__file__).resolve().parent.parent
README = (PACKAGE / "README.md").read_text()


class AsAUser(unittest.TestCase):
    def setUp(self):
        folder = tempfile.TemporaryDirectory()
        self.addCleanup(folder.cleanup)
        self.project = Path(folder.name)
        language = (PACKAGE / "package.stet").read_text().splitlines()[0]
        (self.project / "package.stet").write_text(language + "\n")

        [name] = re.findall(r"`stet add PATH/TO/bumper (\S+)`", README)
        added = self.stet("add", PACKAGE, name)
        self.assertEqual(added.returncode, 0, added.stdout + added.stderr)

    def stet(self, *args):
        return subprocess.run(
            ["stet", *args], cwd=self.project, capture_output=True, text=True, timeout=120
        )

    def run_program(self, source):
        (self.project / "main.stet").write_text(source)
        return self.stet("run", "main.stet")

    def assert_prints(self, source, lines):
        ran = self.run_program(source)
        self.assertEqual(ran.returncode, 0, ran.stdout + ran.stderr)
        self.assertEqual(ran.stdout.splitlines(), lines)

    def test_the_readme_example_prints_what_its_comments_say(self):
        [example] = re.findall(r"^```stet\n(.*?)^```$", README, re.M | re.S)
        promised = re.findall(r"Console\.print\(.*\)  // (.*)", example)
        self.assertTrue(promised)
        self.assert_prints(example, promised)

    def test_an_uncaught_refusal_stops_the_build_with_its_message(self):
        ran = self.run_program("""\
import tools/bumper { Version }

fn main() { _ = bumper.next(Version.parse("1.4.2"), []) }
""")
        self.assertEqual(ran.returncode, 1)
        self.assertIn("error: there are no changelog entries to release", ran.stderr.splitlines())

    def test_an_uncaught_parse_error_stops_the_build_with_its_message(self):
        ran = self.run_program("""\
import tools/bumper { Version }

fn main() { _ = Version.parse("1.4") }
""")
        self.assertEqual(ran.returncode, 1)
        self.assertIn("error: a version needs three numbers, as in 1.4.2", ran.stderr.splitlines())


if __name__ == "__main__":
    unittest.main()
