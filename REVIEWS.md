# Reviews

## 2027-01-08, of 800a1b4

I read the code, and drove the built page in Chromium with real key and mouse events. There are two
bugs.

### 1. Undo puts text from the song that she left into the one that she opened, and saves it

- **Input.** Choose New song, and type `C G D Em`. Choose New song again, and type `Am F`. Discard
  that as README.md says: press Ctrl+A and Backspace, and open `C G D Em` from Songs. Press Ctrl+Z
  once. The focus needn't be in the field.
- **Right answer.** The open song stays `C G D Em`. She hasn't edited it since she opened it, and
  `Am F` was never in it.
- **What it did.** The song became `C G D EmAm F`, so its Em is now the unknown `EmAm`. That's saved
  at once, and Songs has no copy of the song as it was. After a reload, Undo can't take it back.
- The same happens if the other song is opened by a link. Cutting the text of Lantern light, opening
  her song and pressing Ctrl+Z added the example's text to hers.
- Redo does it too, with nothing deleted. Paste `Am F` into a new song, open `C G D Em`, click the
  field, and press Ctrl+Z and Ctrl+Shift+Z. The song became `C G D EmAm FAm F`.

### 2. A + after a number in brackets sharpens the fifth, and the chord isn't marked

- **Input.** `E7(9+)`, which is how some songbooks write E7♯9.
- **Right answer.** E G♯ B D and G, as `E7(+9)` has, since README.md says that + in brackets means
  sharp. Or else the name is marked and silent, as `E7(9-)`, `E7(9#)` and `C7(5+)` are.
- **What it did.** It showed 0 3 0 1 1 2, unmarked, with the notes E G♯ B♯ D F♯. B♯ and F♯ aren't in
  the chord, and the sharp ninth is missing, which breaks the brief's rule that every sounding string
  plays a note of the named chord. Your own shape then refuses `x7678x`, saying that G "isn't in this
  chord".
- Likewise `Cmaj7(11+)` and `C7(11+)` have F and G♯ where F♯ and G are meant, and `Cm(7+)` has G♯
  and B♭ where G and B are meant.

### For the owner to decide

Most of these are gaps that README.md names. I tried each one, and it could hurt a user.

- **A killed browser loses recent work.** A new song was gone when Chromium was killed 2 seconds
  after she typed it. It was kept after 10 seconds.
- **Typing over a song replaces it for good,** once the page is reloaded. Songs keeps no copy.
- **A damaged songbook is dropped without a word.** I cut the saved text short by hand. The page
  opened at the first example, and gave no notice. The old text is set aside in the browser's
  storage, where the page can't open it.
- **A long dash turns minor into major, unmarked.** `C– F– G7`, as pasted from a typeset jazz chart,
  is C, F and G7. `D–7` is D major and a marked `7`.
- **Some well-known shapes can't be typed in.** The two-string C5 `x35xxx` has too few strings, and F
  as `13 15 15 14 13 13` is past the 14th fret. E13 as `x76779`, with the little finger over a flat
  ring finger, gets "Four fingers can't hold all of those frets", though four can. So does F with
  the thumb, `1x3211`.
- **Lyrics above a section's first chords are never shown,** and nothing is marked to say so.
- **The order of a name's changes can matter.** `C7(b9,9)` has both ninths, but `C7(9,b9)` has no D,
  and the caption doesn't say that it's left out.

### What else I tried, and found right

- Some 60 odd spellings of chords, and 38 typed shapes, both good and bad.
- 543 shapes in 60 random tunings, with random capos, reaches and barres, against my own check of
  their notes, bass, reach and fingers with barres off.
- 60 random songs with replays, repeats and words that look like notation, stepped through against
  my own model of the order and the lyrics.
- The time of each stroke at 240, in each pattern and both meters, with slashes, a rest and three
  chords to a bar.
- A link with odd text, opened twice, and links that were cut short or out of range.
- Two tabs, with one starting a new song while the other typed, played or was left and gone back to.
- Full storage, which gets a notice, bad tempos, and keys pressed in the dialog.
- A song of 1,000 written chords, which opens in 3 s and takes 0.3 s for each letter of a chord.

I didn't listen to the sound, and tried no other browser and no real phone.
