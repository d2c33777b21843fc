"""Opens the built page in Chromium with recorder.js, and measures the sound that it makes."""
import cmath
import json
import math
import os
import pathlib
import time
import unittest

import chromium

RATE = 32_000
SECONDS = 2.5
SILENCE = 0.0001  # This is 80 dB below full scale.
AUDIBLE = 0.02
A2, C3, E3, G3 = 110.0, 130.81, 164.81, 196.0
RECORDER = pathlib.Path(__file__).with_name("recorder.js").read_text()

browser = None


class Recording(chromium.Tab):
    """A tab that plays into a recording. The H in these tests' songs is a name that can't be read."""

    def __init__(self, text, has_echo=False, buffer=None, **rhythm):
        options = json.dumps({"rate": RATE, "seconds": SECONDS, "hasEcho": has_echo, "buffer": buffer})
        super().__init__(browser, text, f"{RECORDER}installRecorder({options})", **rhythm)

    def strum(self):
        """Plucks one string now, and the others 18 ms apart."""
        self.press("ArrowDown")

    def drag(self):
        """Crosses all six strings in one slow move, which spreads them 17 ms apart."""
        for kind, y in [("mousePressed", 73), ("mouseMoved", 277), ("mouseReleased", 277)]:
            self.mouse(kind, y)

    def mouse(self, kind, y, button="left"):
        box = self.run("document.querySelector('.strings').getBoundingClientRect().toJSON()")
        scale = box["width"] / 1400
        point = {"x": box["x"] + 400 * scale, "y": box["y"] + y * scale}
        self.call("Input.dispatchMouseEvent", type=kind, button=button, **point)
        time.sleep(0.15)

    def step_to(self, name):
        self.press(" ", "Space")
        self.until(f"document.querySelector('h2').textContent === {json.dumps(name)}")

    def wait(self, seconds):
        self.run(f"recorder.wait({seconds})")

    def play(self, seconds):
        """Presses Play, whose first stroke is due 0.05 s later on ordinary output, and lets it run."""
        self.press("p", "KeyP")
        self.run(f"recorder.play({seconds})")

    def stop(self):
        self.press("p", "KeyP")

    def pluck_times(self):
        """When each pluck begins, in milliseconds from the first."""
        times = sorted(pluck["time"] for pluck in self.plucks())
        return [round(1000 * (time - times[0]), 3) for time in times]

    def finish(self):
        samples = self.run("recorder.finish()")
        self.close()
        return samples


def peak(sound, start=0, end=SECONDS):
    return max(map(abs, sound[round(start * RATE):round(end * RATE)]))


def notes_in(sound, start):
    """Which of A2, C3, E3 and G3 are in the half second from `start`. None is another's overtone."""
    part = sound[round(start * RATE):][:RATE // 2]
    tapered = [sample * math.sin(math.pi * at / len(part)) ** 2 for at, sample in enumerate(part)]

    def level(hertz):
        turn = -2j * math.pi * hertz / RATE
        return 4 * abs(sum(sample * cmath.exp(turn * at) for at, sample in enumerate(tapered))) / len(part)

    return [hertz for hertz in [A2, C3, E3, G3] if level(hertz) > 10 * SILENCE]


def run_tests():
    global browser
    with chromium.browse(os.environ["SITE"]) as browser:
        unittest.main()
