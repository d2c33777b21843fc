// A shape says where each finger is, and which strings aren't played. Its notes aren't stored. They
// follow from the fingers as they do on a guitar, so what's heard can't differ from what's drawn.
import ./notes { Pitch }
import ./setup { Capo, Setup, StringIndex, all_strings, last_fret, string_count }

pub const finger_count = 4

pub type Fret = Int where 0 <= it <= last_fret

// One finger, which holds down every string from `first` to `last`.
pub data Press { fret: Fret, first: StringIndex, last: StringIndex }

pub fn Press.covers(self, string: Int) -> Bool { @first <= string <= @last }

pub fn Press.is_barre(self) -> Bool { @first < @last }

// From the index finger to the little finger, with none for one that's lifted. There's no way to
// write down a shape that needs a fifth.
pub type Fingers = [Press?; finger_count]

pub data Shape { fingers: Fingers, is_muted: [Bool; string_count] }

pub fn Shape.presses(self) -> List<Press> { @fingers.filter_map(finger => finger) }

// A string sounds from the highest fret at which anything holds it down.
pub fn Shape.fret(self, string: StringIndex, capo: Capo) -> Fret {
  claim result >= capo
  claim every finger in @fingers {
    if finger is some(press) and press.covers(string) { result >= press.fret }
  }

  claim result == capo or any finger in @fingers {
    finger is some(press) and press.covers(string) and result == press.fret
  }

  var highest: Fret = capo
  for finger in @fingers {
    if finger is some(press) and press.covers(string) { highest = max(highest, press.fret) }
  }

  highest
}

pub fn Shape.pitch(self, string: StringIndex, setup: Setup) -> Pitch? {
  if @is_muted[string] { none } else { setup.tuning[string] + @fret(string, setup.capo) }
}

pub fn Shape.pitches(self, setup: Setup) -> List<Pitch> {
  all_strings.filter_map(string => @pitch(string, setup))
}

// The lowest fret that has a finger on it.
pub fn Shape.position(self) -> Fret? { @presses().map(press => press.fret).min() }

// The shape as guitarists write it, such as "x 3 2 0 1 0". They count frets from the capo.
pub fn Shape.tab(self, capo: Capo) -> Text {
  all_strings
    .map(string => if @is_muted[string] { "x" } else { "{@fret(string, capo) - capo}" })
    .join(" ")
}
