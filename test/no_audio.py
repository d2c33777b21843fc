#!/usr/bin/env python3
"""Checks that Play still keeps time in a browser that has no Web Audio."""
import os
import sys
import unittest

sys.dont_write_bytecode = True
import chromium

NO_AUDIO = """
  delete window.AudioContext;
  const errors = [];
  for (const kind of ["error", "unhandledrejection"]) addEventListener(kind, () => errors.push(kind));

  const chordAfter = seconds => new Promise(done => {
    setTimeout(() => done(document.querySelector("h2").textContent), 1000 * seconds);
  });
"""


class NoAudio(unittest.TestCase):
    def test_the_chord_changes_in_time_with_no_sound_and_no_error(self):
        seconds = [0.1, 1.9, 2.1, 3.9, 4.1, 5.9, 6.1, 7.9, 8.1]
        with chromium.browse(os.environ["SITE"]) as browser:
            tab = chromium.Tab(browser, "C G Am F", NO_AUDIO, tempo=120)

            # The clock then skips from one timer to the next, however busy the machine is.
            tab.call("Emulation.setVirtualTimePolicy", policy="pause")
            tab.click("Play", then=f"const chords = Promise.all({seconds}.map(chordAfter))")
            tab.call("Emulation.setVirtualTimePolicy", policy="advance", budget=8200)

            self.assertEqual(tab.run("chords"), ["C", "C", "G", "G", "Am", "Am", "F", "F", "C"])
            self.assertEqual(tab.plucks(), [])
            self.assertEqual(tab.run("errors"), [])
            self.assertFalse(tab.run("document.querySelector('.toast, [role=alert]:not(:empty)') !== null"))
            tab.click("Stop")


unittest.main()
