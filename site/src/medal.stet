import ./game

pub view Medal(id: Str, gold: Int?) {
  match game.progress.medal(id, gold) {
    :untold => {}
    :told => <span class="medal" role="img" aria-label="told">"✓"</span>
    :gold => <span class="medal gold" role="img" aria-label="gold star">"★"</span>
  }
}
