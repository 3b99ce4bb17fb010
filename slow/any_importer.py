#!/usr/bin/env python3
"""Checks that the claims on the package's code can be proved in any project that adds it.

A user's release proves again each claim that it relies on, and knows less there than `stet prove`
does here. This takes about two minutes, so run it by hand after changing a claim or a proof.
"""

import re
import subprocess
import tempfile
import unittest
from pathlib import Path

PACKAGE = Path(__file__).resolve().parent.parent


class AnyImporter(unittest.TestCase):
    def test_each_claim_on_the_code_is_proved_for_every_importer(self):
        with tempfile.TemporaryDirectory() as folder:
            published = subprocess.run(
                ["stet", "publish", Path(folder) / "published", "bumper", "1.0.0"],
                cwd=PACKAGE, capture_output=True, text=True, timeout=1200,
            )

        report = published.stdout + published.stderr
        self.assertEqual(published.returncode, 0, report)
        self.assertIn("claims for any importer", report)

        # Users can't name a lemma. If the code relies on one that fails, its claims are listed too.
        places = re.findall(r"(\S+\.stet:\d+): warning: .* not proved for every importer", report)
        on_code = [place for place in places if not place.startswith(("proved.stet", "proofs/"))]
        self.assertEqual(on_code, [])


if __name__ == "__main__":
    unittest.main()
