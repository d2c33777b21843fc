// The buttons at the top of the page.
import icons { Icon }
import widgets/menus
import ./chart
import ./keys
import ./links
import ./session
import ./song { Song }
import ./songbook { Example }
import ./tunings

pub view Toolbar() {
  <div class="toolbar">
    <menus.Menu class="ghost" aria-label="Songs">
      view label() {
        <Icon name={icons.list_music}/><span class="wide-only">"Songs"</span>
      }
      <menus.MenuItem
        on.click={
          session.start_new()
          Window.focus("chords")
        }
      >
        <Icon name={icons.plus}/>"New song"
      </menus.MenuItem>
      <hr/>
      for example in Example.all {
        <SongItem title={example.title} song={example.song(hand: session.setup)}/>
      }
      if not session.earlier_songs.is_empty() { <hr/> <p class="muted">"Your earlier songs"</p> }
      for at, song in session.earlier_songs key at {
        <SongItem title={chart.title_of(song.text) else song.text} song={song}/>
      }
    </menus.Menu>
    <button class="ghost" aria-label="Copy link" on.click={links.copy_link()}>
      <Icon name={icons.link}/><span class="wide-only">"Copy link"</span>
    </button>
    <button class="ghost" aria-label="How to play" on.click={keys.show_help()}>
      <Icon name={icons.circle_question_mark}/><span class="wide-only">"How to play"</span>
    </button>
  </div>
  if keys.shows_help { <keys.Help/> }
}

view SongItem(title: Str, song: Song) {
  <menus.MenuItem
    aria-label={title}
    on.click={
      session.open(song)
      Window.focus("guitar")
    }
  >
    <span class="title">{title}</span>
    <small class="muted">{tunings.title_of(song.setup.tuning)}</small>
  </menus.MenuItem>
}
