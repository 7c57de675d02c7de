import ./game
import ./rules/tale { Tale }

pub view Medal(tale: Tale) {
  match game.progress.medal(tale) {
    :untold => {}
    :told => <span class="medal" role="img" aria-label="told">"✓"</span>
    :gold => <span class="medal gold" role="img" aria-label="gold star">"★"</span>
  }
}
