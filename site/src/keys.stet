// What the keyboard does, and the help that lists it.
import page
import widgets/dialog
import widgets/shortcuts { Command }
import ./player
import ./session
import ./setup { StringIndex }
import ./strings
import ./synth { Direction }

type Action =
  | play
  | next
  | previous
  | first
  | strum(Direction)
  | brush(Direction)
  | pluck(StringIndex)
  | help

const commands: List<Command<Action>> = [
  Command { id: :play, label: "Play or stop", keys: "p" },
  Command { id: :next, label: "Next chord", keys: "space" },
  Command { id: :next, label: "Next chord", keys: "right" },
  Command { id: :previous, label: "Previous chord", keys: "shift+space" },
  Command { id: :previous, label: "Previous chord", keys: "left" },
  Command { id: :first, label: "First chord", keys: "home" },
  Command { id: :strum(:down), label: "Strum down", keys: "down" },
  Command { id: :strum(:up), label: "Strum up", keys: "up" },
  Command { id: :brush(:down), label: "Strum down softly", keys: "shift+down" },
  Command { id: :brush(:up), label: "Strum up softly", keys: "shift+up" },
  Command { id: :pluck(5), label: "Pluck string 1, the thinnest", keys: "1" },
  Command { id: :pluck(4), label: "Pluck string 2", keys: "2" },
  Command { id: :pluck(3), label: "Pluck string 3", keys: "3" },
  Command { id: :pluck(2), label: "Pluck string 4", keys: "4" },
  Command { id: :pluck(1), label: "Pluck string 5", keys: "5" },
  Command { id: :pluck(0), label: "Pluck string 6, the thickest", keys: "6" },
  Command { id: :help, label: "How to play", keys: "?" },
]

const notation: List<(Text, Text)> = [
  ("# Harbor", "The title, which Songs shows."),
  (
    "[Verse]",
    "Begins a section. With no chords under it, it replays the last Verse that has some.",
  ),
  ("Am F", "Each name takes a bar, in a line with no bar lines."),
  ("| C G | F |", "Bars, whose names share the time equally."),
  ("F / / G", "A slash takes time as a name does, and holds the chord before it."),
  ("N.C.", "A rest."),
  ("x2", "From x2 to x9, it repeats the heading’s section, or the line of chords, that it ends."),
  (
    "> By the sea",
    "Lyrics for the line of chords above. Under a replay’s heading they’re its own words, one to each line of chords, and a bare > skips a line.",
  ),
]

pub var shows_help = false
var listener = shortcuts.Listener()

// Space steps even while a button has the focus, as one does after it's been clicked. Enter still
// presses the button.
pub fn press(event: KeyEvent) {
  if page.exists(".floating-panel:focus-within") { return }  // An open menu has its own keys.
  chosen = @listener.press(event, commands) else return
  if event.repeat { return }
  match chosen {
    :play => player.toggle()
    :next => session.step_by(1)
    :previous => session.step_by(-1)
    :first => session.go_to(0)
    :strum(direction) => strings.strum(direction)
    :brush(direction) => strings.strum(direction, speed: 14.0)
    :pluck(string) => strings.tap(string)
    :help => show_help()
  }
}

pub fn show_help() { @shows_help = true }

pub view Help() {
  <dialog.Dialog aria-label="Help" on.close={@shows_help = false}>
    <h2 tabindex="-1" autofocus>"How to play"</h2>
    <p>
      "Press and drag across the strings. A fast stroke is loud and bright, a slow one is soft, and an upstroke is lighter. "
      "Click or tap one string to pluck it."
    </p>
    <p>
      "The dots are your fingers, from 1, the index, to 4. A long one is a barre, and a string marked × isn’t played."
    </p>
    <p>
      "Chords can be written like "
      <strong>"Bb F#m C7 Dmaj7 Asus4 Cadd9 E5 Bdim Gaug Am7b5 E7#9 D/F#"</strong>
      ". With a capo they still sound as they’re named."
    </p>
    <p>
      "To pin a shape that Other shapes lacks, type it in Your own shape there, and press Enter. "
      "Give six frets, thickest string first and counted from the capo, with 0 for open and x for a string that isn’t played: "
      <code>"x7678x"</code>
      ". If a fret has two digits, put spaces between all six. It has to be the chord, and suit your reach and barres."
    </p>
    <h3>"Writing a song"</h3>
    <dl class="notation">
      for (written, meaning) in notation key written {
        <dt><code>{written}</code></dt>
        <dd>{meaning}</dd>
      }
    </dl>
    <p>
      "Play goes round the song from the current chord, in the tempo, beats and pattern that you set. "
      "Loop section keeps it in the section that you’re in, and you can strum or step as it plays."
    </p>
    <h3>"Keys"</h3>
    <p>"In the song’s field, Enter starts another line, and Escape goes to the guitar."</p>
    <shortcuts.Sheet commands={commands}/>
    <footer><button on.click={@shows_help = false}>"Close"</button></footer>
  </dialog.Dialog>
}
