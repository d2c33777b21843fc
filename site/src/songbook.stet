// What the browser keeps: the song that's open, and those that were put aside to open another.
import json { Json }
import ./rhythm { Rhythm }
import ./setup { Setup }
import ./song { Song }
import ./tunings { NamedTuning }

pub table Example | title: Str      | text: Str                                | tuning: NamedTuning {
  walking         | "Walking down"  | "C G/B Am Em F C/G Dm7 G7"               | :standard
  campfire        | "Campfire"      | "G D Em C G Dsus4 D G"                   | :standard
  lounge          | "Late set"      | "Dm9 G13 Cmaj9 A7#5 Fm7 Bb7 Ebmaj7 G7b9" | :standard
  mist            | "Morning mist"  | "Dsus2 Cadd9 G/B Gm/Bb Dsus4 D"          | :dadgad
  porch           | "Back porch"    | "G C G G7 C Cm G D7"                     | :open_g
  garage          | "Garage"        | "D5 F5 G5 D5 Bb5 C5"                     | :drop_d
  lantern         | "Lantern light" | lantern_light                            | :standard
}

const lantern_light = """
  # Lantern light
  [Intro]
  | G | C D | x2
  [Verse]
  G Em C D
  > I left a lantern on the landing, and the kettle on the flame
  | G | Em | Am7 D | G |
  > And every boat that’s passing, I keep calling it your name
  [Chorus] x2
  | C | G / / D | Em | C D |
  > Come home, come home, while the lantern’s burning low
  [Bridge]
  | Am | Em | C | D / / N.C. |
  > And if the tide should turn against you, I will wait
  [Chorus]
  [Ending]
  C D G /
  """

// An example sets up the guitar, and leaves the reach and the barres as the player has them.
pub fn Example.song(self, hand: Setup = Setup {}) -> Song {
  Song { text: @text, setup: Setup { ..hand, tuning: @tuning.pitches, capo: 0 } }
}

// `earlier` has the latest first. `openings` counts the songs that have been opened or started, by
// which any tab can tell a new one from the last, even if their text is the same.
pub data Songbook {
  current: Song = Example.walking.song(),
  earlier: List<Song> = [],
  openings: Int = 0,
}

pub Songbook is Json

// It has some text, and isn't just one of the examples.
spec fn is_own_work(song: Song) -> Bool {
  not song.text.is_blank() and every example in Example.all {
    song.text != example.text
      or song.setup.tuning != example.tuning.pitches
      or song.setup.capo != 0
      or song.pins.size > 0
      or song.rhythm != Rhythm {}
  }
}

spec fn Songbook.has(self, song: Song) -> Bool { @current == song or @earlier.has(song) }

// `seen` is the count of openings that her tab knew of. Her edit mustn't go into a song that
// another tab has opened since.
pub fn Songbook.set_text(edit self, text: Str, seen: Int) {
  if @openings == seen { @current.text = text }
}

pub fn Songbook.open(edit self, song: Song) {
  // Opening a song never costs someone one that they wrote.
  claim @current == song
  claim if is_own_work(old @current) { @has(old @current) }
  claim every kept in old @earlier {
    if is_own_work(kept) { @has(kept) }
  }

  claim @openings != old @openings

  @openings += 1
  leaving = replace(edit @current, song)
  @earlier.retain(other => other != song and other != leaving)
  is_example = Example.all.any(example => example.song(hand: leaving.setup) == leaving)
  if leaving != song and not is_example and not leaving.text.is_blank() {
    @earlier.insert(0, leaving)
  }
}

pub fn Songbook.start_new(edit self) {
  claim @current.text == "" and @current.pins.size == 0
  claim @current.rhythm == Rhythm { tempo: 90, beats: 4, pattern: :folk }
  claim @current.setup == Setup { ..old @current.setup, capo: 0 }
  claim @openings != old @openings

  // Starting a song never costs someone one that they wrote, and lists none that they didn't.
  claim if is_own_work(old @current) {
    @earlier.first() == old @current
  } else {
    every listed in @earlier { (old @earlier).has(listed) }
  }

  claim every kept in old @earlier {
    if is_own_work(kept) { @earlier.has(kept) }
  }

  @open(Song { text: "", setup: Setup { ..@current.setup, capo: 0 } })
}
