// Shares a song as a link, which holds all of it after the #.
import browser
import codec
import json
import router
import widgets/toasts
import ./session
import ./song { Song }

pub action copy_link() {
  skip if running

  fragment = codec.base64(json.encode(session.song))
  if await Clipboard.write("{window.origin}{window.location.pathname}#{fragment}") {
    toasts.show("Copied a link to this song and its tuning.", kind: :success)
  } else {
    toasts.show("This browser wouldn’t copy the link.", kind: :error)
  }
}

fn read_link(fragment: Str) -> Song? {
  json.try_decode<Song>(try (try codec.from_base64(fragment)).utf8())
}

task open_link {
  run while not router.fragment().is_empty()
  restart on router.fragment()

  match read_link(router.fragment()) {
    some(shared) => session.open(shared)
    none => toasts.show("That link is damaged, so its song couldn’t be opened.", kind: :error)
  }

  // If the link stayed in the address, a reload would open it over any later changes.
  router.replace("/")
}
