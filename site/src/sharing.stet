// A link holds a whole track after its #, as the tale's id, a dot and the blueprint.
import browser
import router
import widgets/toasts
import ./editor
import ./game
import ./rules/blueprint
import ./rules/tales { tales }
import ./rules/track { Track }
import ./show

pub action copy_link() {
  skip if running

  (page, _) = window.location.href.cut('#')
  link = "{page}#{game.tale.id}.{blueprint.encode(game.tale, editor.built)}"
  if await Clipboard.write(link) {
    toasts.show("Copied a link to this ride.", kind: :success)
  } else {
    toasts.show("This browser wouldn't copy the link.", kind: :error)
  }
}

task open_link {
  restart on router.fragment()

  if router.fragment().is_empty() { return }
  if read_link(router.fragment()) is some((number, track)) {
    game.open_tale(tales[number].id)
    editor.borrow(track)
    show.start(game.tale, editor.built)
    toasts.show("This is a shared ride. Your own track is kept unless you change this one.")
  } else {
    toasts.show("That link doesn't hold a whole track.", kind: :warning)
  }

  // Otherwise a reload would bring the shared track back over the player's changes.
  router.replace("?")
}

fn read_link(fragment: Str) -> (Int, Track)? {
  (id, code) = fragment.cut('.')
  number = try tales.find_where(tale => tale.id == id)
  (number, try blueprint.decode(tales[number], try code))
}
