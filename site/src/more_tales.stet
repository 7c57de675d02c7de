// The shelf's button, and the dialog that lists its tales and starts new ones.
import icons { Icon }
import widgets/dialog
import widgets/toasts
import ./game
import ./library
import ./medal { Medal }
import ./rules/design { Design, blank }
import ./rules/made { Made }
import ./rules/shelf { Entry, most_tales }
import ./workshop

var is_open = false

pub view MoreTales() {
  <button class="more" class.current={game.entry is not none} on.click={@is_open = true}>
    "More tales"
  </button>
  if @is_open {
    <dialog.Dialog class="shelf" aria-label="More tales" on.close={@is_open = false}>
      <header>
        <h2>"More tales " <small>"{library.shelf.entries.size} of {most_tales}"</small></h2>
        <button class="primary" on.click={start(blank)}><Icon name={icons.plus}/>"New tale"</button>
        <button data-tip="Copy “{game.tale.title}”" on.click={remix()}>
          <Icon name={icons.shuffle}/>"Remix"
        </button>
        <button class="ghost icon" aria-label="Close" on.click={@is_open = false}>
          <Icon name={icons.x}/>
        </button>
      </header>
      <div class="rows" tabindex="-1">
        <Row are_received={false} heading="My tales">
          "Start a new tale, or remix the one that's open."
        </Row>
        <Row are_received={true} heading="Received">"A tale that a friend sends is kept here."</Row>
      </div>
    </dialog.Dialog>
  }
}

// `children` is for a row that has no tales.
view Row(are_received: Bool, heading: Str, children: view()) {
  live entries = library.shelf.listed(are_received)

  <section class.received={are_received}>
    <h3>{heading}</h3>
    if @entries.is_empty() { <p>children()</p> }
    <ul>
      for entry in @entries { <Book entry={entry}/> }
    </ul>
  </section>
}

view Book(entry: Entry) {
  live title = entry.made.design.shown_title()

  <li>
    <button
      class="plain book"
      aria-current={if entry.id == game.tale.id { "true" } else { "false" }}
      on.click={open(entry.id)}
    >
      <b>{@title}</b>
      <small aria-hidden="true">
        {entry.made.design.order.map(it => it.scene.picture).join(" ")}
      </small>
      <span class="mark">
        if entry.is_received {
          <Medal id={entry.id} gold={entry.made.gold()}/>
        } else if entry.made.is_ready() {
          <span class="badge success">"Ready"</span>
        } else {
          <span class="badge">"Draft"</span>
        }
      </span>
    </button>
    <button class="ghost icon" aria-label="Delete {@title}" on.click={delete(entry.id, @title)}>
      <Icon name={icons.trash}/>
    </button>
  </li>
}

fn open(id: Str) {
  game.open_tale(id)
  @is_open = false
}

fn remix() {
  workshop.finish_and_close()
  start(game.made?.design.without_gold() else Design.of(game.tale))
}

fn start(design: Design) {
  made = Made(design) catch _ {
    panic("every tale that can be open keeps the workshop's rules")
  }

  id = library.add(made) else return toasts.show(library.full_notice, kind: :warning)
  open(id)
  workshop.enter()
}

action delete(id: Text, title: Text) {
  skip if running

  detail = "Its track goes with it, and this can't be undone."
  if await dialog.confirm(
    "Delete “{title}”?",
    detail: detail,
    accept: "Delete",
    is_destructive: true,
  ) {
    game.delete(id)
  }
}
