import icons { Icon }
import widgets/dialog
import widgets/shortcuts
import ./keys

pub view Help() {
  var is_open = false

  <button
    class="ghost icon"
    aria-label="How to play"
    data-tip="How to play"
    on.click={@is_open = true}
  >
    <Icon name={icons.circle_question_mark}/>
  </button>
  if @is_open {
    <dialog.Dialog class="help" aria-label="How to play" on.close={@is_open = false}>
      <h2 tabindex="-1" autofocus>"How to play"</h2>
      <p>
        "Take the car through the tale's scenes in order, and no others, and stop it in the station."
      </p>
      <div class="halves">
        <ul>
          <li>
            <b>"There's no motor. "</b>
            "To turn the car back, give it a hill that it can't climb. The dotted line behind a ride shows how high it could still get."
          </li>
          <li>
            <b>"Draw off a track to make a fork. "</b>
            "The car runs straight through it one way, and follows the arrow the other way. Tap an arrow to switch it."
          </li>
          <li>
            <b>"Lines that cross don't join. "</b>
            "A line joins where it starts or ends, where it meets a loose end, or where it runs onto the platform. Bend one loose end onto another to join them."
          </li>
          <li><b>"The car can jump a gap, "</b>"which saves rails for a gold star."</li>
          <li>
            <b>"Make a tale of your own "</b>
            "under More tales. Arrange it, build a track that wins, and send it to a friend."
          </li>
        </ul>
        <div>
          <shortcuts.Sheet commands={keys.commands}/>
          <p>
            "On the picture, the arrow keys move the pen, and Enter puts it down or lifts it. In Arrange, they carry the chosen piece."
          </p>
        </div>
      </div>
      <footer><button class="primary" on.click={@is_open = false}>"Got it"</button></footer>
    </dialog.Dialog>
  }
}
