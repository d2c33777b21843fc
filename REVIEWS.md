# Reviews

## 2027-01-08, of 800a1b4

I read the code, and drove the built page in Chromium with real key and mouse events. There are two
bugs.

### 1. Undo puts text from the song that she left into the one that she opened, and saves it

- **Input.** Choose New song, and type `C G D Em`. Choose New song again, and type `Am F`. Discard
  that as README.md says: press Ctrl+A and Backspace, and open `C G D Em` from Songs. Press Ctrl+Z
  once. The focus needn't be in the field.
- **Right answer.** The open song stays `C G D Em`. She hasn't edited it since she opened it, and
  `Am F` was never in it.
- **What it did.** The song became `C G D EmAm F`, so its Em is now the unknown `EmAm`. That's saved
  at once, and Songs has no copy of the song as it was. After a reload, Undo can't take it back.
- The same happens if the other song is opened by a link. Cutting the text of Lantern light, opening
  her song and pressing Ctrl+Z added the example's text to hers.
- Redo does it too, with nothing deleted. Paste `Am F` into a new song, open `C G D Em`, click the
  field, and press Ctrl+Z and Ctrl+Shift+Z. The song became `C G D EmAm FAm F`.

### 2. A + after a number in brackets sharpens the fifth, and the chord isn't marked

- **Input.** `E7(9+)`, which is how some songbooks write E7♯9.
- **Right answer.** E G♯ B D and G, as `E7(+9)` has, since README.md says that + in brackets means
  sharp. Or else the name is marked and silent, as `E7(9-)`, `E7(9#)` and `C7(5+)` are.
- **What it did.** It showed 0 3 0 1 1 2, unmarked, with the notes E G♯ B♯ D F♯. B♯ and F♯ aren't in
  the chord, and the sharp ninth is missing, which breaks the brief's rule that every sounding string
  plays a note of the named chord. Your own shape then refuses `x7678x`, saying that G "isn't in this
  chord".
- Likewise `Cmaj7(11+)` and `C7(11+)` have F and G♯ where F♯ and G are meant, and `Cm(7+)` has G♯
  and B♭ where G and B are meant.

### For the owner to decide

Most of these are gaps that README.md names. I tried each one, and it could hurt a user.

- **A killed browser loses recent work.** A new song was gone when Chromium was killed 2 seconds
  after she typed it. It was kept after 10 seconds.
- **Typing over a song replaces it for good,** once the page is reloaded. Songs keeps no copy.
- **A damaged songbook is dropped without a word.** I cut the saved text short by hand. The page
  opened at the first example, and gave no notice. The old text is set aside in the browser's
  storage, where the page can't open it.
- **A long dash turns minor into major, unmarked.** `C– F– G7`, as pasted from a typeset jazz chart,
  is C, F and G7. `D–7` is D major and a marked `7`.
- **Some well-known shapes can't be typed in.** The two-string C5 `x35xxx` has too few strings, and F
  as `13 15 15 14 13 13` is past the 14th fret. E13 as `x76779`, with the little finger over a flat
  ring finger, gets "Four fingers can't hold all of those frets", though four can. So does F with
  the thumb, `1x3211`.
- **Lyrics above a section's first chords are never shown,** and nothing is marked to say so.
- **The order of a name's changes can matter.** `C7(b9,9)` has both ninths, but `C7(9,b9)` has no D,
  and the caption doesn't say that it's left out.

### What else I tried, and found right

- Some 60 odd spellings of chords, and 38 typed shapes, both good and bad.
- 543 shapes in 60 random tunings, with random capos, reaches and barres, against my own check of
  their notes, bass, reach and fingers with barres off.
- 60 random songs with replays, repeats and words that look like notation, stepped through against
  my own model of the order and the lyrics.
- The time of each stroke at 240, in each pattern and both meters, with slashes, a rest and three
  chords to a bar.
- A link with odd text, opened twice, and links that were cut short or out of range.
- Two tabs, with one starting a new song while the other typed, played or was left and gone back to.
- Full storage, which gets a notice, bad tempos, and keys pressed in the dialog.
- A song of 1,000 written chords, which opens in 3 s and takes 0.3 s for each letter of a chord.

I didn't listen to the sound, and tried no other browser and no real phone.

## 2027-01-08, of 1723abd

The code is the same as in the review above, so its two bugs stand. I read the code, and drove the
built page in Chromium where that review hadn't: hidden tabs, touch, other screen sizes, slow
machines and the notes that are really synthesized. There's one more bug.

### 1. Play stays silent if she goes to another tab during an opening rest

- **Input.** Open the page afresh with `N.C. C G Am F`, where the rest is a bar to count herself in.
  Click Play, and within a second go to another tab, as she might to read her words.
- **Right answer.** The chords begin after one bar, and go round until she stops them, as README.md
  says of Play. They do if she stays. `C G Am F`, with no rest, also plays every stroke from a
  hidden tab.
- **What it did.** It plucked nothing in the 25 seconds that I waited, about twice round the song or
  more, while the button still said Stop. The sound began only when she came back to the tab.
- It depends on timing, and was wholly silent in 10 of 14 tries: 6 of 7 in Beats at 120, 3 of 4 in
  Folk at 90, and 1 of 3 in Folk at 120. The other tries lost their first strokes, and then played.
- A long rest in mid-song did it too. With the tab hidden, `E`, sixteen `N.C.` and `G Em E7`, in
  Beats at 120, played the E and then none of the last three chords. Four bars of rest did no harm.
- README.md lets a stall cost the strokes that it missed, but here she loses the whole song, on an
  idle machine.

### For the owner to decide

- **Slow sound output costs Play strokes.** README.md says that no test covers a sound card's delay.
  I had Chromium use larger audio buffers, as a stand-in for such a device. Of 31 strokes, all came
  with buffers of up to 60 ms, 24 to 26 came with 80 ms, and 12 came with 160 ms. Nothing says so.
- **A second line of lyrics can be out of sight as she sings.** Put both lines of Lantern light's
  verse under one line of chords. On an upright tablet, 768 or 820 pixels wide, the second is wholly
  hidden unless she scrolls its box. At 390 pixels, its end is.
- **A change that's set off by a space can play as a B chord, unmarked.** `Am7 b5 D7 b9` is four
  bars, of Am7, B5, D7 and B9. In `C7 (b9, b13)`, `(b9,` is marked, but `b13)` plays B13.

### What else I tried, and found right

- 136 shapes with barres on, in 25 random setups that included all strings at E1 and at E5. The
  pitch measured from each pluck's samples matched the fingers drawn on the neck, and was in the
  chord. The fingers were within reach.
- Taps and upstrokes by mouse and by touch, at six screen sizes from 320 to 2,560 pixels wide, with
  the hand low and high on the neck. Faster drags were louder.
- Play with the processor slowed four and six times, on songs of 4 and 200 chords. It lost no pluck.
- Space after a click on each of 13 controls, and a double click on each of the 24 other shapes.
- Typing in mid-text and by an input method, a tempo left without Enter, and 30 more odd lines.
- A pin that's set aside by the capo or barres and then comes back, 60 earlier songs, Back after a
  link, and blocked storage, which gets a notice.
- 900 random clicks, keys and links, with Play going on and off, which raised no error.

Chromium was headless, so I measured the sound and didn't hear it. I tried no other browser and no
real phone.
