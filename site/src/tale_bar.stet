// What can be done with a tale from the shelf, and whether it's ready to send.
import ./game
import ./rules/made { Made }
import ./sharing
import ./workshop

pub view TaleBar(made: Made) {
  <div class="tale-bar">
    if game.is_mine {
      <div class="group" role="group" aria-label="Workshop">
        <button aria-pressed={workshop.is_arranging} on.click={workshop.enter()}>"Arrange"</button>
        <button aria-pressed={not workshop.is_arranging} on.click={workshop.finish_and_close()}>
          "Build"
        </button>
      </div>
    }
    <button class="share" disabled={not made.is_ready()} on.click={sharing.share_tale()}>
      "Share this tale"
    </button>
  </div>
  if game.is_mine {
    <p class="readiness" aria-live="polite">
      if made.is_ready() {
        <b class="ready">"Ready"</b> " to send to a friend."
      } else {
        <b>"Draft"</b> ": it needs {made.lacks().join(" and ")}."
      }
    </p>
  }
}
