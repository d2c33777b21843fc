#!/usr/bin/env python3
"""Loops a chorus for five real minutes in Chromium, and checks when each stroke was set to begin.

Run it on a quiet machine, from the project's top, after `stet build`.
"""
import base64
import json
import sys
import time

sys.dont_write_bytecode = True
sys.path.insert(0, "test")
import chromium

HARBOR = "# Harbor\n[Verse]\nAm F x2\n> A day by the sea\n[Chorus] x2\n| C G | F / / G |\n[verse]\n[Chorus]"

# Folk's strokes in two bars of the chorus at 120, and the chord of each.
CHORUS = list(zip([0, 0.5, 0.75, 1, 1.25, 1.5, 1.75, 2, 2.5, 2.75, 3.25, 3.5, 3.75], "CCCGGGGFFFFGG"))

# A pluck that's started late begins at once. The page has drawn its chord a moment after.
SPY = """
  const plucks = [], start = AudioBufferSourceNode.prototype.start;
  AudioBufferSourceNode.prototype.start = function (due) {
    const pluck = { time: Math.max(due, this.context.currentTime) };
    plucks.push(pluck);
    setTimeout(() => { pluck.chord = document.querySelector("h2").textContent; }, 30);
    start.call(this, due);
  };

  const click = label => [...document.querySelectorAll("button")]
    .find(button => (button.ariaLabel ?? button.textContent) === label).click();
"""

with chromium.browse("site/tmp/site", most_seconds=360) as browser:
    tab = browser.call("Target.createTarget", url="about:blank")
    session = browser.call("Target.attachToTarget", flatten=True, **tab)["sessionId"]

    def run(code):
        reply = browser.call("Runtime.evaluate", session, expression=code, returnByValue=True, userGesture=True)
        return reply["result"].get("value")

    song = base64.b64encode(json.dumps({"line": HARBOR, "rhythm": {"tempo": 120}}).encode()).decode()
    browser.call("Page.navigate", session, url=f"{browser.address}#{song}")
    while not run("document.querySelector('.section') !== null"):
        time.sleep(0.02)
    run(f"{SPY} ['Chorus×2', 'Loop section', 'Play'].forEach(click)")
    time.sleep(1.15)
    run("click('Raise the capo')")
    time.sleep(300)
    plucks = run("plucks")

strokes = plucks[:1] + [pluck for last, pluck in zip(plucks, plucks[1:]) if pluck["time"] - last["time"] > 0.1]
expected = [(4 * turn + at, chord) for turn in range(75) for at, chord in CHORUS] + [(300, "C")]
worst = 0
for stroke, (at, chord) in zip(strokes[:len(expected)], expected, strict=True):
    worst = max(worst, abs(stroke["time"] - strokes[0]["time"] - at))
    if worst > 0.02 or stroke["chord"] != chord:
        sys.exit(f"The stroke of {chord} at {at} was {stroke}, and the first was {strokes[0]}.")
print(f"All {len(expected)} strokes came, and none was more than {worst:.4f} s out.")
