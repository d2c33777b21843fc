// The buttons that play the song.
import icons { Icon }
import ./player
import ./session

pub view Transport() {
  <div class="transport">
    <button
      class="primary"
      aria-label={if player.is_playing { "Stop" } else { "Play" }}
      disabled={session.spot is none}
      on.click={player.toggle()}
    >
      if player.is_playing {
        <Icon name={icons.square}/>"Stop"
      } else {
        <Icon name={icons.play}/>"Play"
      }
      <kbd class="wide-only">"P"</kbd>
    </button>
    <button aria-pressed={player.is_looping} on.click={player.set_looping(not player.is_looping)}>
      <Icon name={icons.repeat}/>"Loop section"
    </button>
  </div>
}
