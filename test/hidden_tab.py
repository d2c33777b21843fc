#!/usr/bin/env python3
"""Checks that Play makes the same plucks, whether or not its tab is hidden."""
import sys
import unittest

sys.dont_write_bytecode = True
from recording import SILENCE, Recording, peak, run_tests


class HiddenTab(unittest.TestCase):
    def test_a_hidden_tab_makes_every_pluck_that_a_visible_one_does_and_its_rests_are_silent(self):
        for pattern, count in [("beats", 16), ("folk", 32), ("picked", 6)]:
            heard = []
            for is_hidden in [False, True]:
                page = Recording("| N.C. C N.C. G |", tempo=240, pattern=pattern)
                page.play(0)
                if is_hidden:
                    page.run("recorder.hide()")
                page.run("recorder.play(1.49)")
                page.stop()
                heard.append(page.pluck_times())
                sound = page.finish()
                self.assertEqual(peak(sound, 0, 0.3), 0)
                self.assertLess(peak(sound, 0.65, 0.8), SILENCE)
            self.assertEqual(len(heard[0]), count)
            self.assertEqual(heard[1], heard[0])


run_tests()
