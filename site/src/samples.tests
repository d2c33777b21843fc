// Shapes from a chord book, for the tests to share.
import ./chords { Chord }
import ./shapes { Press, Shape }

pub fn chord(name: Str) -> Chord { chords.parse(name) else panic("that isn't a chord") }

pub fn tip(fret: Int, string: Int) -> Press { Press { fret, first: string, last: string } }

pub fn open_c() -> Shape {
  Shape {
    fingers: [tip(1, 4), tip(2, 2), tip(3, 1), none],
    is_muted: [true, false, false, false, false, false],
  }
}

pub fn barred_f() -> Shape {
  Shape {
    fingers: [Press { fret: 1, first: 0, last: 5 }, tip(2, 3), tip(3, 1), tip(3, 2)],
    is_muted: [false; 6],
  }
}
