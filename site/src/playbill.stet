// The tale's title and its scenes, which light up as the ride tells them.
import ./game
import ./show
import ./workshop

pub view Playbill() {
  <section>
    <h2 class.arranging={workshop.is_arranging}>{game.tale.title}</h2>
    if game.tale.beats.is_empty() { <p>"No scenes are in order yet."</p> }
    <ol class="beats" aria-label="The tale to tell">
      for i, beat in game.tale.beats key i {
        <li
          class.told={i < @told}
          class.missed={i == @told and (show.lines.size > i or show.is_over)}
        >
          <span aria-hidden="true">{beat.scene.picture}</span>
          <b>{beat.scene.title}</b>
        </li>
      }
    </ol>
  </section>
}

live told = show.lines.count(line => not line.is_muddled)
