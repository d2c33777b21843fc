#!/usr/bin/env python3
"""Plays the built page in Chromium, and measures the sound that its real speaker makes."""
import itertools
import sys
import unittest

sys.dont_write_bytecode = True
from recording import A2, AUDIBLE, C3, E3, G3, SILENCE, Recording, notes_in, peak, run_tests


class Speaker(unittest.TestCase):
    def test_a_chord_with_no_shape_makes_no_sound(self):
        page = Recording("C13b9#9#11")
        page.strum()
        page.drag()
        self.assertEqual(peak(page.finish()), 0)

    def test_a_mouse_whose_release_was_missed_doesnt_strum_as_it_passes(self):
        page = Recording("E")
        page.mouse("mousePressed", 40)
        page.mouse("mouseMoved", 277, button="none")
        self.assertEqual(peak(page.finish()), 0)

    def test_however_a_stroke_began_only_a_held_button_strums(self):
        for start, moves in itertools.product([40, 310], [[], [5], [5, -5]]):
            page = Recording("E")
            page.mouse("mousePressed", start)
            for move in moves:
                page.mouse("mouseMoved", start + move)
            for y in [350 - start, start, 158]:
                page.mouse("mouseMoved", y, button="none")
            page.wait(0.5)
            page.drag()
            sound = page.finish()
            self.assertEqual(peak(sound, 0, 0.5), 0)
            self.assertGreater(peak(sound, 0.5), AUDIBLE)

    def test_damped_strings_fall_silent_however_often_they_were_plucked(self):
        for strums in [1, 3]:
            page = Recording("E H")
            for _ in range(strums):
                page.strum()
                page.wait(0.6 / strums)
            page.step_to("H")
            sound = page.finish()
            self.assertGreater(peak(sound, 0.55, 0.6), AUDIBLE)
            self.assertLess(peak(sound, 0.7), SILENCE)

    def test_the_echo_ends_about_a_second_later(self):
        page = Recording("E H", has_echo=True)
        page.strum()
        page.wait(0.6)
        page.step_to("H")
        sound = page.finish()
        self.assertTrue(SILENCE < peak(sound, 0.7) < peak(sound) / 5)
        self.assertLess(peak(sound, 1.7), SILENCE)

    def test_only_shared_notes_ring_on_and_a_damped_string_can_be_plucked_again(self):
        page = Recording("C Am")
        page.strum()
        page.wait(0.6)
        page.step_to("Am")
        page.wait(0.6)
        page.strum()
        sound = page.finish()
        self.assertEqual([notes_in(sound, at) for at in [0.1, 0.7, 1.3]], [[C3, E3, G3], [E3], [A2, E3]])

    def test_a_delayed_pluck_waits_its_turn(self):
        page = Recording("D")
        page.drag()
        sound = page.finish()
        self.assertEqual(peak(sound, 0, 0.032), 0)
        self.assertGreater(peak(sound, 0.032, 0.055), AUDIBLE)

    def test_a_delayed_pluck_is_dropped_if_the_chord_changes_first(self):
        for drags in [1, 2]:
            page = Recording("D H", has_echo=True)
            for _ in range(drags):
                page.drag()
            page.wait(0.028)
            page.step_to("H")
            self.assertEqual(peak(page.finish()), 0)

    def test_a_delayed_pluck_is_kept_if_the_next_chord_shares_its_note(self):
        page = Recording("C Am")
        page.drag()
        page.step_to("Am")
        self.assertEqual(notes_in(page.finish(), 0.1), [E3])

    def test_a_ringing_string_is_damped_at_once_while_its_next_pluck_is_waiting(self):
        page = Recording("E H")
        page.strum()
        page.wait(0.6)
        page.strum()
        page.step_to("H")
        sound = page.finish()
        self.assertGreater(peak(sound, 0.55, 0.6), AUDIBLE)
        self.assertLess(peak(sound, 0.7), SILENCE)


class Play(unittest.TestCase):
    def test_a_chord_is_heard_from_the_start_of_its_step_to_the_end(self):
        page = Recording("| E N.C. H G |", tempo=120, pattern="beats")
        page.play(1.7)
        page.stop()
        sound = page.finish()
        self.assertEqual(peak(sound, 0, 0.05), 0)
        self.assertLess(peak(sound, 0.65, 1.55), SILENCE)
        for start in [0.05, 0.53, 1.55]:
            self.assertGreater(peak(sound, start, start + 0.02), AUDIBLE)

    def test_no_pluck_begins_after_she_stops(self):
        for pattern, seconds, notes in [("picked", 0.27, [C3]), ("beats", 0.052, [C3]), ("beats", 0.02, [])]:
            page = Recording("C", tempo=120, pattern=pattern)
            page.play(seconds)
            page.stop()
            self.assertEqual(notes_in(page.finish(), 0.4), notes)

    def test_the_strings_ring_out_though_their_next_stroke_was_planned(self):
        page = Recording("C", tempo=120, pattern="beats")
        page.play(0.52)
        page.stop()
        sound = page.finish()
        self.assertEqual(notes_in(sound, 0.7), [C3, E3, G3])
        self.assertLess(peak(sound, 0.55), peak(sound, 0.4, 0.55))

    def test_stopping_drops_the_plucks_of_steps_that_the_hand_has_already_left(self):
        page = Recording(f"| {'C Am ' * 50}|", has_echo=True, tempo=240)
        page.play(0.03)
        page.stop()
        self.assertEqual(peak(page.finish()), 0)

    def test_a_step_drops_the_planned_stroke_even_of_a_note_that_it_shares(self):
        page = Recording("C Am", tempo=40, pattern="picked")
        page.play(0.77)
        page.step_to("Am")
        self.assertEqual(notes_in(page.finish(), 0.95), [A2])

    def test_her_own_pluck_sounds_just_before_one_of_plays_and_outlasts_a_stop(self):
        page = Recording("C", tempo=120, pattern="picked")
        page.play(0.27)
        page.press("4", "Digit4")
        page.stop()
        self.assertEqual(notes_in(page.finish(), 0.4), [C3, E3])


run_tests()
