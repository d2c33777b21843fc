#!/usr/bin/env python3
"""Plays the built page in Chromium, and measures the sound that its real speaker makes."""
import base64
import cmath
import itertools
import json
import math
import os
import pathlib
import sys
import time
import unittest

sys.dont_write_bytecode = True
import chromium

RATE = 32_000
SECONDS = 2.5
SILENCE = 0.0001  # This is 80 dB below full scale.
AUDIBLE = 0.02
A2, C3, E3, G3 = 110.0, 130.81, 164.81, 196.0
RECORDER = pathlib.Path(__file__).with_name("recorder.js").read_text()


class Page:
    """A tab that's open at a line of chords. The H in these lines is a name that can't be read."""

    def __init__(self, line, has_echo=False, **rhythm):
        self.profile = browser.call("Target.createBrowserContext")
        tab = browser.call("Target.createTarget", url="about:blank", **self.profile)
        self.session = browser.call("Target.attachToTarget", flatten=True, **tab)["sessionId"]
        options = json.dumps({"rate": RATE, "seconds": SECONDS, "hasEcho": has_echo})
        song = base64.b64encode(json.dumps({"line": line, "rhythm": rhythm}).encode()).decode()
        self.call("Page.enable")
        self.call("Page.addScriptToEvaluateOnNewDocument", source=f"{RECORDER}installRecorder({options})")
        self.call("Page.navigate", url=f"{browser.address}#{song}")
        self.until(f"document.querySelector('#chords')?.value === {json.dumps(line)}")
        self.run("document.querySelector('#guitar').focus()")

    def call(self, method, **params):
        return browser.call(method, self.session, **params)

    def run(self, code):
        reply = self.call("Runtime.evaluate", expression=code, awaitPromise=True, returnByValue=True)
        return reply["result"].get("value")

    def until(self, condition):
        while not self.run(condition):
            time.sleep(0.02)

    def press(self, key, code=None):
        for kind in ["keyDown", "keyUp"]:
            self.call("Input.dispatchKeyEvent", type=kind, key=key, code=code or key)

    def strum(self):
        """Plucks one string now, and the others 18 ms apart."""
        self.press("ArrowDown")

    def drag(self):
        """Crosses all six strings in one slow move, which spreads them 17 ms apart."""
        for kind, y in [("mousePressed", 73), ("mouseMoved", 277), ("mouseReleased", 277)]:
            self.mouse(kind, y)

    def mouse(self, kind, y, button="left"):
        box = self.run("document.querySelector('.strings').getBoundingClientRect().toJSON()")
        scale = box["width"] / 1400
        point = {"x": box["x"] + 400 * scale, "y": box["y"] + y * scale}
        self.call("Input.dispatchMouseEvent", type=kind, button=button, **point)
        time.sleep(0.15)

    def step_to(self, name):
        self.press(" ", "Space")
        self.until(f"document.querySelector('h2').textContent === {json.dumps(name)}")

    def wait(self, seconds):
        self.run(f"recorder.wait({seconds})")

    def play(self, seconds):
        """Presses Play, whose first stroke is due 0.05 s later, and lets it run."""
        self.press("p", "KeyP")
        self.run(f"recorder.play({seconds})")

    def stop(self):
        self.press("p", "KeyP")

    def plucks(self):
        """When each pluck begins, in milliseconds from the first."""
        times = sorted(self.run("recorder.plucks()"))
        return [round(1000 * (time - times[0])) for time in times]

    def finish(self):
        samples = self.run("recorder.finish()")
        browser.call("Target.disposeBrowserContext", **self.profile)
        return samples


def peak(sound, start=0, end=SECONDS):
    return max(map(abs, sound[round(start * RATE):round(end * RATE)]))


def notes_in(sound, start):
    """Which of A2, C3, E3 and G3 are in the half second from `start`. None is another's overtone."""
    part = sound[round(start * RATE):][:RATE // 2]
    tapered = [sample * math.sin(math.pi * at / len(part)) ** 2 for at, sample in enumerate(part)]

    def level(hertz):
        turn = -2j * math.pi * hertz / RATE
        return 4 * abs(sum(sample * cmath.exp(turn * at) for at, sample in enumerate(tapered))) / len(part)

    return [hertz for hertz in [A2, C3, E3, G3] if level(hertz) > 10 * SILENCE]


class Speaker(unittest.TestCase):
    def test_a_chord_with_no_shape_makes_no_sound(self):
        page = Page("C13b9#9#11")
        page.strum()
        page.drag()
        self.assertEqual(peak(page.finish()), 0)

    def test_a_mouse_whose_release_was_missed_doesnt_strum_as_it_passes(self):
        page = Page("E")
        page.mouse("mousePressed", 40)
        page.mouse("mouseMoved", 277, button="none")
        self.assertEqual(peak(page.finish()), 0)

    def test_however_a_stroke_began_only_a_held_button_strums(self):
        for start, moves in itertools.product([40, 310], [[], [5], [5, -5]]):
            page = Page("E")
            page.mouse("mousePressed", start)
            for move in moves:
                page.mouse("mouseMoved", start + move)
            for y in [350 - start, start, 158]:
                page.mouse("mouseMoved", y, button="none")
            page.wait(0.5)
            page.drag()
            sound = page.finish()
            self.assertEqual(peak(sound, 0, 0.5), 0)
            self.assertGreater(peak(sound, 0.5), AUDIBLE)

    def test_damped_strings_fall_silent_however_often_they_were_plucked(self):
        for strums in [1, 3]:
            page = Page("E H")
            for _ in range(strums):
                page.strum()
                page.wait(0.6 / strums)
            page.step_to("H")
            sound = page.finish()
            self.assertGreater(peak(sound, 0.55, 0.6), AUDIBLE)
            self.assertLess(peak(sound, 0.7), SILENCE)

    def test_the_echo_ends_about_a_second_later(self):
        page = Page("E H", has_echo=True)
        page.strum()
        page.wait(0.6)
        page.step_to("H")
        sound = page.finish()
        self.assertTrue(SILENCE < peak(sound, 0.7) < peak(sound) / 5)
        self.assertLess(peak(sound, 1.7), SILENCE)

    def test_only_shared_notes_ring_on_and_a_damped_string_can_be_plucked_again(self):
        page = Page("C Am")
        page.strum()
        page.wait(0.6)
        page.step_to("Am")
        page.wait(0.6)
        page.strum()
        sound = page.finish()
        self.assertEqual([notes_in(sound, at) for at in [0.1, 0.7, 1.3]], [[C3, E3, G3], [E3], [A2, E3]])

    def test_a_delayed_pluck_waits_its_turn(self):
        page = Page("D")
        page.drag()
        sound = page.finish()
        self.assertEqual(peak(sound, 0, 0.032), 0)
        self.assertGreater(peak(sound, 0.032, 0.055), AUDIBLE)

    def test_a_delayed_pluck_is_dropped_if_the_chord_changes_first(self):
        for drags in [1, 2]:
            page = Page("D H", has_echo=True)
            for _ in range(drags):
                page.drag()
            page.wait(0.028)
            page.step_to("H")
            self.assertEqual(peak(page.finish()), 0)

    def test_a_delayed_pluck_is_kept_if_the_next_chord_shares_its_note(self):
        page = Page("C Am")
        page.drag()
        page.step_to("Am")
        self.assertEqual(notes_in(page.finish(), 0.1), [E3])

    def test_a_ringing_string_is_damped_at_once_while_its_next_pluck_is_waiting(self):
        page = Page("E H")
        page.strum()
        page.wait(0.6)
        page.strum()
        page.step_to("H")
        sound = page.finish()
        self.assertGreater(peak(sound, 0.55, 0.6), AUDIBLE)
        self.assertLess(peak(sound, 0.7), SILENCE)


class Play(unittest.TestCase):
    def test_a_chord_is_heard_from_the_start_of_its_step_to_the_end(self):
        page = Page("| E N.C. H G |", tempo=120, pattern="beats")
        page.play(1.7)
        page.stop()
        sound = page.finish()
        self.assertEqual(peak(sound, 0, 0.05), 0)
        self.assertLess(peak(sound, 0.65, 1.55), SILENCE)
        for start in [0.05, 0.53, 1.55]:
            self.assertGreater(peak(sound, start, start + 0.02), AUDIBLE)

    def test_no_pluck_begins_after_she_stops(self):
        for pattern, seconds, notes in [("picked", 0.27, [C3]), ("beats", 0.052, [C3]), ("beats", 0.02, [])]:
            page = Page("C", tempo=120, pattern=pattern)
            page.play(seconds)
            page.stop()
            self.assertEqual(notes_in(page.finish(), 0.4), notes)

    def test_the_strings_ring_out_though_their_next_stroke_was_planned(self):
        page = Page("C", tempo=120, pattern="beats")
        page.play(0.52)
        page.stop()
        sound = page.finish()
        self.assertEqual(notes_in(sound, 0.7), [C3, E3, G3])
        self.assertLess(peak(sound, 0.55), peak(sound, 0.4, 0.55))

    def test_stopping_drops_the_plucks_of_steps_that_the_hand_has_already_left(self):
        page = Page(f"| {'C Am ' * 50}|", has_echo=True, tempo=240)
        page.play(0.03)
        page.stop()
        self.assertEqual(peak(page.finish()), 0)

    def test_a_step_drops_the_planned_stroke_even_of_a_note_that_it_shares(self):
        page = Page("C Am", tempo=40, pattern="picked")
        page.play(0.77)
        page.step_to("Am")
        self.assertEqual(notes_in(page.finish(), 0.95), [A2])

    def test_her_own_pluck_sounds_just_before_one_of_plays_and_outlasts_a_stop(self):
        page = Page("C", tempo=120, pattern="picked")
        page.play(0.27)
        page.press("4", "Digit4")
        page.stop()
        self.assertEqual(notes_in(page.finish(), 0.4), [C3, E3])

    def test_a_hidden_tab_makes_every_pluck_that_a_visible_one_does_and_its_rests_are_silent(self):
        for pattern, count in [("beats", 16), ("folk", 32), ("picked", 6)]:
            heard = []
            for is_hidden in [False, True]:
                page = Page("| N.C. C N.C. G |", tempo=240, pattern=pattern)
                page.play(0)
                if is_hidden:
                    page.run("recorder.hide()")
                page.run("recorder.play(1.49)")
                page.stop()
                heard.append(page.plucks())
                sound = page.finish()
                self.assertEqual(peak(sound, 0, 0.3), 0)
                self.assertLess(peak(sound, 0.65, 0.8), SILENCE)
            self.assertEqual(len(heard[0]), count)
            self.assertEqual(heard[1], heard[0])


with chromium.browse(os.environ["SITE"]) as browser:
    unittest.main()
