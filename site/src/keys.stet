// What the keyboard does.
import page
import widgets/shortcuts { Command }
import ./session
import ./strings

type Action = next | previous | first | strum_down | strum_up

const commands: List<Command<Action>> = [
  Command { id: :next, label: "Next chord", keys: "space" },
  Command { id: :next, label: "Next chord", keys: "right" },
  Command { id: :previous, label: "Previous chord", keys: "shift+space" },
  Command { id: :previous, label: "Previous chord", keys: "left" },
  Command { id: :first, label: "First chord", keys: "home" },
  Command { id: :strum_down, label: "Strum down", keys: "down" },
  Command { id: :strum_up, label: "Strum up", keys: "up" },
]

var listener = shortcuts.Listener()

// Space steps even while a button has the focus, as one does after it's been clicked. Enter still
// presses the button.
pub fn press(event: KeyEvent) {
  if page.exists(".floating-panel:focus-within") { return }  // An open menu has its own keys.
  chosen = @listener.press(event, commands) else return
  if event.repeat { return }
  match chosen {
    :next => session.step_by(1)
    :previous => session.step_by(-1)
    :first => session.go_to(0)
    :strum_down => strings.strum(:down)
    :strum_up => strings.strum(:up)
  }
}
