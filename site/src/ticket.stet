// The paper that prints the story as the passengers see it.
import ./editor
import ./game
import ./rules/progress { earns_gold }
import ./rules/ride { Ride }
import ./rules/story
import ./rules/tales { tales }
import ./sharing
import ./show

pub view Ticket() {
  <aside aria-label="Ticket">
    <h3>"What the passengers saw"</h3>
    <div class="paper" tabindex="0" follow={show.lines.size}>
      if show.ride is none {
        <p class="blank">"Nothing yet. Their story prints here as the car rolls."</p>
        <p class="tip">{game.tale.tip}</p>
      }
      <ol>
        for i, line in show.lines key i {
          <li class.muddled={line.is_muddled}>
            <span class="picture" aria-hidden="true">{line.scene.picture}</span>
            <small>
              {line.scene.title} if line.is_backward { ", backward" }
            </small>
            <span class="words">{line.words}</span>
          </li>
        }
      </ol>
      if show.is_over and show.ride is some(ride) {
        <p class="last-line">{story.last_line(ride)}</p>
      }
    </div>
    <div role="status">
      if show.is_over and show.ride is some(ride) { <Verdict ride={ride}/> }
    </div>
  </aside>
}

view Verdict(ride: Ride) {
  <div class="verdict" class.won={ride.is_won}>
    if ride.is_won {
      <strong>"A tale well told!"</strong>
      rails = game.tale.rails_laid(editor.built)
      if editor.bench.is_borrowed() {
        <p>"This shared ride has {rails} rails. Stars are for tracks of your own."</p>
      } else if game.is_mine {
        if game.hint_rails is some(hint_rails) and game.tale.gold is some(gold) {
          <p>"You used {rails} rails. {makers_news(hint_rails, gold)}"</p>
        }
      } else if earns_gold(rails, game.tale.gold) {
        <p>"You used {rails} rails, which earns a gold star."</p>
      } else if game.tale.gold is some(gold) {
        <p>"You used {rails} rails. Do it in {gold} for a gold star."</p>
      } else {
        <p>"You used {rails} rails."</p>
      }
    } else {
      <strong>"Not quite"</strong>
      <p>{story.advice(game.tale, ride)}</p>
      if ride.fell_short_of_fork(editor.built) {
        <p>"It stalled below a fork. Start that branch lower down the hill."</p>
      }
    }
    <div class="row">
      if sharing.can_share {
        <button on.click={sharing.share_ride()}>"Share this ride"</button>
      }
      if ride.is_won and game.tale_number is some(number) and number + 1 < tales.size {
        <button class="next" on.click={game.open_tale(tales[number + 1].id)}>"Next tale"</button>
      }
    </div>
  </div>
}

// What a win means in the player's own tale.
fn makers_news(hint_rails: Int, gold: Int) -> Text {
  earlier = "The hint is still your earlier win, with {hint_rails}."
  match (game.is_hint(editor.built), gold == hint_rails) {
    (true, true) => "That's the tale's hint, and its gold figure."
    (true, false) => "That's the tale's hint. The gold figure is {gold}."
    (false, true) => earlier
    (false, false) => "{earlier} The gold figure is {gold}."
  }
}
