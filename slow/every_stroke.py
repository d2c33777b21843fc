#!/usr/bin/env python3
"""Plays songs by Chromium's real clock, hidden or on slow output, and checks every stroke.

Run it on a quiet machine, from the project's top, after `stet build`. It takes three minutes.
"""
import contextlib
import json
import sys
import time
import unittest

sys.dont_write_bytecode = True
sys.path.insert(0, "test")
import chromium

# This asks for a buffer of `latencyHint`, and lets the tests read the sound's clock.
OUTPUT = """
  let context = null, began = null;
  window.AudioContext = class extends AudioContext {
    constructor() { super({ latencyHint }); context = this; }

    // Play begins by reading the clock.
    get currentTime() {
      const time = super.currentTime;
      began ??= time;
      return time;
    }
  };
"""


@contextlib.contextmanager
def playing(text, buffer=0):
    """Each song has a browser to itself, since one tab's sound keeps the others' timers running."""
    with chromium.browse("site/tmp/site") as browser:
        script = f"const latencyHint = {json.dumps(buffer or 'interactive')}; {OUTPUT}"
        tab = chromium.Tab(browser, text, script, tempo=120, pattern="beats")
        tab.click("Play")
        yield tab


class EveryStroke(unittest.TestCase):
    def check(self, tab, text, seconds, is_slow=False):
        """Listens that long, and expects four strokes in each bar that isn't a rest."""
        time.sleep(seconds + 1)
        bars = text.split()
        beats = [(at / 2, bars[at // 4 % len(bars)]) for at in range(int(seconds * 2) + 1)]
        expected = [beat for beat in beats if beat[1] != "N.C."]
        strokes = tab.strokes()
        self.assertTrue(strokes, "nothing was plucked")
        start = strokes[0]["time"] - expected[0][0]
        heard = [(round(stroke["time"] - start, 2), stroke["chord"]) for stroke in strokes]
        self.assertEqual([stroke for stroke in heard if stroke[0] <= seconds], expected)
        lead = 2 * tab.run("context.baseLatency") if is_slow else 0.05
        self.assertAlmostEqual(start - tab.run("began"), lead)

    def test_a_hidden_tab_plays_after_an_opening_rest(self):
        text = "N.C. C G Am F"
        for _ in range(4):
            with playing(text) as tab:
                tab.hide()
                self.check(tab, text, 12.25)

    def test_a_hidden_tab_plays_after_a_long_rest(self):
        text = f"E {'N.C. ' * 16}G Em E7"
        with playing(text) as tab:
            tab.hide()
            self.check(tab, text, 39.75)

    def test_slow_output_has_every_stroke_and_none_after_stop(self):
        text = "C G Am F"
        for buffer in [0.08, 0.16]:
            with playing(text, buffer) as tab:
                self.assertAlmostEqual(tab.run("context.baseLatency"), buffer, delta=0.01)
                self.check(tab, text, 15.25, is_slow=True)
                stopped = tab.click("Stop", then="context.currentTime")
                time.sleep(1)
                self.assertLess(max(pluck["time"] for pluck in tab.plucks()), stopped)

    def test_a_hidden_tab_on_slow_output_plays_after_a_long_rest(self):
        text = f"E {'N.C. ' * 16}G Em E7"
        with playing(text, 0.16) as tab:
            tab.hide()
            self.check(tab, text, 39.75, is_slow=True)


unittest.main()
