#!/usr/bin/env python3
"""Checks that Play makes the same plucks, however much sound the device takes at a time."""
import sys
import unittest

sys.dont_write_bytecode = True
from recording import Recording, run_tests

BUFFERS = [0.024, 0.08, 0.16]


def first_plucks(buffer, pattern, seconds_to_change=None):
    """Those of the first second and a bit. The change is of a reach that none of the shapes needs."""
    page = Recording("| C G N.C. Am Em |", buffer=buffer, tempo=240, pattern=pattern)
    page.play(seconds_to_change or 0)
    if seconds_to_change:
        page.click("Widen the reach")
    page.run(f"recorder.play({1.3 - (seconds_to_change or 0)})")
    plucks = [time for time in page.pluck_times() if time < 1200]
    page.close()
    return plucks


class SlowOutput(unittest.TestCase):
    def test_it_makes_every_pluck_that_ordinary_output_does(self):
        for pattern, count in [("beats", 38), ("folk", 55), ("picked", 12)]:
            ordinary = first_plucks(None, pattern)
            self.assertEqual(len(ordinary), count)
            for buffer in BUFFERS:
                self.assertEqual(first_plucks(buffer, pattern), ordinary, buffer)

    def test_a_change_of_setting_neither_costs_a_pluck_nor_adds_one(self):
        ordinary = first_plucks(None, "folk")
        for seconds in [0.15, 0.47, 0.63, 0.95]:
            self.assertEqual(first_plucks(0.16, "folk", seconds), ordinary, seconds)

    def test_no_pluck_begins_after_she_stops(self):
        for buffer in BUFFERS:
            page = Recording("| C G Am Em |", buffer=buffer, tempo=240)
            page.play(0.6)
            page.stop()
            stopped = page.run("new AudioContext().currentTime")
            page.run("recorder.play(0.4)")
            self.assertTrue(stopped - 0.15 < max(pluck["time"] for pluck in page.plucks()) < stopped, buffer)
            page.close()

    def test_ordinary_output_is_planned_a_twentieth_of_a_second_ahead(self):
        for buffer in [None, 0.01, 0.025]:
            page = Recording("C", buffer=buffer)
            page.play(0)
            self.assertEqual(min(pluck["time"] for pluck in page.plucks()), 0.05)
            page.close()


run_tests()
