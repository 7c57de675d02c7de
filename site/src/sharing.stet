// A link holds a whole track after its #, as the tale's id, a dot and the blueprint. For a tale
// from the shelf, it has "tale." and then a parcel.
import browser
import router
import widgets/toasts
import ./editor
import ./game
import ./hand
import ./library
import ./rules/blueprint
import ./rules/parcel
import ./rules/tales { tales }
import ./rules/track { Track }
import ./show
import ./typing
import ./workshop

const parcel_prefix = "tale."

pub live can_share = game.made?.is_ready() else true

pub fn share_ride() {
  if game.made is none {
    copy_link("{game.tale.id}.{blueprint.encode(game.tale, editor.built)}", "ride")
  } else {
    share_parcel(editor.built, "ride")
  }
}

pub fn share_tale() { share_parcel(none, "tale") }

fn share_parcel(ride: Track?, noun: Text) {
  // Not every browser leaves a field when a button is tapped.
  typing.finish()
  letters = parcel.pack(game.made else return, ride) else return
  copy_link("{parcel_prefix}{letters}", noun)
}

// The clipboard is behind this port so that a test can refuse, as a browser may.
pub port Copier {
  write(text: Str) within forever -> copied | refused
}

pub data BrowserCopier {}

pub BrowserCopier is Copier {
  fn write(self, text: Str) -> Copier.write {
    if await Clipboard.write(text) { :copied } else { :refused }
  }
}

action copy_link(fragment: Text, noun: Text) {
  skip if running

  (page, _) = window.location.href.cut('#')
  if await Copier.write("{page}#{fragment}") is :copied {
    toasts.show("Copied a link to this {noun}.", kind: :success)
  } else {
    toasts.show("This browser wouldn't copy the link.", kind: :error)
  }
}

task open_link {
  restart on router.fragment()

  fragment = router.fragment()
  if fragment.is_empty() { return }
  if fragment.strip_prefix(parcel_prefix) is some(letters) {
    open_parcel(letters)
  } else if read_link(fragment) is some((number, track)) {
    game.open_tale(tales[number].id)
    watch(track)
  } else {
    toasts.show("That link doesn't hold a whole track.", kind: :warning)
  }

  // Otherwise a reload would bring the shared track back over the player's changes.
  router.replace("?")
}

fn open_parcel(letters: Str) {
  sent = parcel.unpack(letters) catch refusal { return toasts.show(refusal.reason, kind: :warning) }

  // A move that the keyboard is making has to end before the tales are compared.
  workshop.finish_and_close()
  id = library.receive(sent.made) else return toasts.show(library.full_notice, kind: :warning)
  game.open_tale(id)
  game.hide_hint()
  if sent.ride is some(track) { return watch(track) }
  if editor.bench.is_borrowed() { editor.clear() }
  toasts.show("This tale is on your shelf, under More tales.")
}

fn watch(track: Track) {
  hand.finish_keys_drop_pointer()
  editor.borrow(track)
  show.start(game.tale, editor.built)
  if editor.bench.is_borrowed() {
    promise_to_keep()
  } else {
    toasts.show("That link is to your own track.")
  }
}

// This toast has a button because only such a toast can be taken down, by stopping its action.
action promise_to_keep() {
  restart if running

  promise = "This is a shared ride. Your own track is kept unless you change this one."
  _ = await toasts.show_with_button(promise, "OK", duration: 5s)
}

task withdraw_promise {
  run while promise_to_keep.running and not editor.bench.is_borrowed()

  promise_to_keep.stop()
}

fn read_link(fragment: Str) -> (Int, Track)? {
  (id, code) = fragment.cut('.')
  number = try tales.find_where(tale => tale.id == id)
  (number, try blueprint.decode(tales[number], try code))
}
