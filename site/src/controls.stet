// The row of buttons under the canvas.
import icons { Icon }
import ./editor
import ./game
import ./rules/gesture { Tool }
import ./rules/track { most_rails }
import ./show
import ./workshop

pub view Controls() {
  live laid = game.tale.rails_laid(editor.shown)

  <div class="controls" class.arranging={workshop.is_arranging}>
    if not workshop.is_arranging {
      <button class="go" on.click={game.ride_or_skip()}>
        <Icon name={if show.is_running { icons.fast_forward } else { icons.play }}/>
        if show.is_running { "Skip" } else { "Ride!" }
      </button>
      <div class="group" role="group" aria-label="Tool">
        <ToolButton tool={:draw} tip="Drag to lay track">
          <Icon name={icons.pencil}/>"Draw"
        </ToolButton>
        <ToolButton tool={:bend} tip="Pull track up or down">
          <Icon name={icons.spline}/>"Bend"
        </ToolButton>
        <ToolButton tool={:erase} tip="Rub track out">
          <Icon name={icons.eraser}/>"Erase"
        </ToolButton>
      </div>
    }
    <div class="group">
      <button
        aria-label="Undo"
        data-tip="Undo"
        disabled={not editor.history.can_undo()}
        on.click={editor.take_back()}
      >
        <Icon name={icons.undo_2}/>
      </button>
      <button
        aria-label="Redo"
        data-tip="Redo"
        disabled={not editor.history.can_redo()}
        on.click={editor.redo()}
      >
        <Icon name={icons.redo_2}/>
      </button>
      if not workshop.is_arranging {
        <button
          aria-label="Clear"
          data-tip={
            if editor.bench.is_borrowed() { "Put this ride away" } else { "Clear the track" }
          }
          disabled={@laid == 0 and not editor.bench.is_borrowed()}
          on.click={editor.clear()}
        >
          <Icon name={icons.trash}/>
        </button>
      }
    </div>
    <div class="group">
      <button
        aria-pressed={game.shows_hint and game.has_hint}
        disabled={not game.has_hint}
        on.click={game.toggle_hint()}
      >
        <Icon name={icons.lightbulb}/>"Hint"
      </button>
    </div>
    <p class="tally">
      <span>
        if game.hint_rails is some(rails) and rails != game.tale.gold {
          <span class="hint-rails">"Hint: {rails}"</span> " "
        }
        <b>{@laid.with_noun("rail", "rails")}</b>
      </span>
      <small>
        if editor.shown.rails.size >= most_rails {
          "There are no more rails"
        } else if game.tale.gold is some(gold) {
          "Gold star: {gold} or fewer"
        } else {
          "No gold figure yet"
        }
      </small>
    </p>
  </div>
}

view ToolButton(tool: Tool, tip: Str, children: view()) {
  <button aria-pressed={editor.tool == tool} data-tip={tip} on.click={editor.choose(tool)}>
    children()
  </button>
}
