#!/usr/bin/env python3
"""Loops a chorus for five real minutes in Chromium, and checks when each stroke was set to begin.

Run it on a quiet machine, from the project's top, after `stet build`.
"""
import sys
import time

sys.dont_write_bytecode = True
sys.path.insert(0, "test")
import chromium

HARBOR = "# Harbor\n[Verse]\nAm F x2\n> A day by the sea\n[Chorus] x2\n| C G | F / / G |\n[verse]\n[Chorus]"

# Folk's strokes in two bars of the chorus at 120, and the chord of each.
CHORUS = list(zip([0, 0.5, 0.75, 1, 1.25, 1.5, 1.75, 2, 2.5, 2.75, 3.25, 3.5, 3.75], "CCCGGGGFFFFGG"))

with chromium.browse("site/tmp/site", most_seconds=360) as browser:
    tab = chromium.Tab(browser, HARBOR, tempo=120)
    for label in ["Chorus×2", "Loop section", "Play"]:
        tab.click(label)
    time.sleep(1.15)
    tab.click("Raise the capo")
    time.sleep(300)
    strokes = tab.strokes()

expected = [(4 * turn + at, chord) for turn in range(75) for at, chord in CHORUS] + [(300, "C")]
worst = 0
for stroke, (at, chord) in zip(strokes[:len(expected)], expected, strict=True):
    worst = max(worst, abs(stroke["time"] - strokes[0]["time"] - at))
    if worst > 0.02 or stroke["chord"] != chord:
        sys.exit(f"The stroke of {chord} at {at} was {stroke}, and the first was {strokes[0]}.")
print(f"All {len(expected)} strokes came, and none was more than {worst:.4f} s out.")
