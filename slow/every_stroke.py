#!/usr/bin/env python3
"""Plays songs by Chromium's real clock, hidden or on slow output, and checks every stroke.

Run it on a quiet machine, from the project's top, after `stet build`. It takes three minutes.
"""
import base64
import contextlib
import json
import sys
import time
import unittest

sys.dont_write_bytecode = True
sys.path.insert(0, "test")
import chromium

# A pluck that's started late begins at once. Its chord is read once the page has drawn it.
SPY = """
  const plucks = [], { start, stop } = AudioBufferSourceNode.prototype;
  let context = null, began = null;
  AudioBufferSourceNode.prototype.start = function (due) {
    const pluck = this.pluck = { time: Math.max(due, this.context.currentTime) };
    plucks.push(pluck);
    const { port1, port2 } = new MessageChannel();
    port1.onmessage = () => { pluck.chord = document.querySelector("h2").textContent; };
    port2.postMessage(null);
    start.call(this, due);
  };

  AudioBufferSourceNode.prototype.stop = function (due) {
    this.pluck.isDropped = Math.max(due, this.context.currentTime) <= this.pluck.time;
    stop.call(this, due);
  };

  window.AudioContext = class extends AudioContext {
    constructor() { super({ latencyHint }); context = this; }

    // Play begins by reading the clock.
    get currentTime() {
      const time = super.currentTime;
      began ??= time;
      return time;
    }
  };
"""


class Tab:
    def __init__(self, browser, line, buffer):
        self.browser, self.buffer = browser, buffer
        tab = browser.call("Target.createTarget", url="about:blank")
        self.session = browser.call("Target.attachToTarget", flatten=True, **tab)["sessionId"]
        song = json.dumps({"line": line, "rhythm": {"tempo": 120, "pattern": "beats"}})
        address = f"{browser.address}#{base64.b64encode(song.encode()).decode()}"
        browser.call("Page.navigate", self.session, url=address)
        while not self.run(f"document.querySelector('#chords')?.value === {json.dumps(line)}"):
            time.sleep(0.02)
        self.run(f"const latencyHint = {json.dumps(buffer or 'interactive')}; {SPY}")

    def run(self, code):
        reply = self.browser.call(
            "Runtime.evaluate", self.session, expression=code, returnByValue=True, userGesture=True)
        return reply["result"].get("value")

    def click(self, label):
        """Gives the time of the click, by the sound's clock."""
        return self.run(f"document.querySelector('[aria-label={label}]').click(); context.currentTime")

    def hide(self):
        self.browser.call("Target.createTarget", url="about:blank")
        while not self.run("document.hidden"):
            time.sleep(0.02)

    def plucks(self):
        return self.run("plucks.filter(pluck => !pluck.isDropped)")

    def strokes(self):
        plucks = self.plucks()
        return plucks[:1] + [pluck for last, pluck in zip(plucks, plucks[1:]) if pluck["time"] - last["time"] > 0.1]


@contextlib.contextmanager
def playing(line, buffer=0):
    """Each song has a browser to itself, since one tab's sound keeps the others' timers running."""
    with chromium.browse("site/tmp/site") as browser:
        tab = Tab(browser, line, buffer)
        tab.click("Play")
        yield tab


class EveryStroke(unittest.TestCase):
    def check(self, tab, line, seconds):
        """Listens that long, and expects four strokes in each bar that isn't a rest."""
        time.sleep(seconds + 1)
        bars = line.split()
        beats = [(at / 2, bars[at // 4 % len(bars)]) for at in range(int(seconds * 2) + 1)]
        expected = [beat for beat in beats if beat[1] != "N.C."]
        strokes = tab.strokes()
        self.assertTrue(strokes, "nothing was plucked")
        start = strokes[0]["time"] - expected[0][0]
        heard = [(round(stroke["time"] - start, 2), stroke["chord"]) for stroke in strokes]
        self.assertEqual([stroke for stroke in heard if stroke[0] <= seconds], expected)
        lead = 2 * tab.run("context.baseLatency") if tab.buffer else 0.05
        self.assertAlmostEqual(start - tab.run("began"), lead)

    def test_a_hidden_tab_plays_after_an_opening_rest(self):
        line = "N.C. C G Am F"
        for _ in range(4):
            with playing(line) as tab:
                tab.hide()
                self.check(tab, line, 12.25)

    def test_a_hidden_tab_plays_after_a_long_rest(self):
        line = f"E {'N.C. ' * 16}G Em E7"
        with playing(line) as tab:
            tab.hide()
            self.check(tab, line, 39.75)

    def test_slow_output_has_every_stroke_and_none_after_stop(self):
        line = "C G Am F"
        for buffer in [0.08, 0.16]:
            with playing(line, buffer) as tab:
                self.assertAlmostEqual(tab.run("context.baseLatency"), buffer, delta=0.01)
                self.check(tab, line, 15.25)
                stopped = tab.click("Stop")
                time.sleep(1)
                self.assertLess(max(pluck["time"] for pluck in tab.plucks()), stopped)

    def test_a_hidden_tab_on_slow_output_plays_after_a_long_rest(self):
        line = f"E {'N.C. ' * 16}G Em E7"
        with playing(line, 0.16) as tab:
            tab.hide()
            self.check(tab, line, 39.75)


unittest.main()
