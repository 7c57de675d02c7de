// The paper that takes the ticket's place while a tale is being arranged.
import icons { Icon }
import ./editor
import ./game
import ./keys
import ./rules/design { Brakes, untitled }
import ./rules/field { Point }
import ./rules/piece { Piece, pieces }
import ./script { Script }
import ./workshop

pub view Desk() {
  <aside class="desk light" aria-label="Workshop" tabindex="-1">
    <div class="heading">
      <label class="title">
        <span>"Title"</span>
        <input
          autocomplete="off"
          placeholder={untitled}
          value={workshop.design.title}
          on.input={workshop.apply(:retitle(value), typed_in: "title")}
          on.blur={editor.stop_typing()}
        />
      </label>
      <Gold/>
    </div>
    <div class="tray" role="radiogroup" aria-label="Piece">
      for piece in pieces key piece.title() { <Tile piece={piece}/> }
    </div>
    if workshop.chosen is some(piece) {
      <Placing piece={piece} key={piece.title()}/>
    } else {
      <p>"Choose a scene to hang, or drag a hoop, the ramp or the platform."</p>
    }
    <Script/>
  </aside>
}

view Gold() {
  live figure = workshop.design.gold.map(rails => "{rails}") else ""

  <form on.submit={workshop.set_gold()}>
    <label class="figure">
      <span>"Gold"</span>
      <input
        autocomplete="off"
        inputmode="numeric"
        aria-describedby="gold-help"
        placeholder={game.hint_rails.map(rails => "{rails}") else "none"}
        value={workshop.gold_text else @figure}
        on.input={workshop.type_gold(value)}
        on.keydown={
          if workshop.gold_text is not none and keys.drops_typing(event) { workshop.drop_work() }
        }
        on.blur={workshop.leave_gold()}
      />
    </label>
    <small id="gold-help">"Rails for a gold star. If it's empty, that's your shortest win."</small>
  </form>
}

view Tile(piece: Piece) {
  <label class="tile" class.hung={piece.is_in(workshop.design)} data-tip={piece.title()}>
    <input
      type="radio"
      name="piece"
      aria-label={piece.title()}
      checked={workshop.chosen == piece}
      on.change={workshop.choose(piece)}
    />
    <span aria-hidden="true">
      match piece {
        :hoop(scene) => "{scene.picture}"
        :ramp => "🚩"
        :platform => "🚉"
      }
    </span>
  </label>
}

// Both figures are taken at once, so that a move never stops off somewhere on its way.
view Placing(piece: Piece) {
  var across: Int? = none
  var height: Int? = none
  live place = piece.place(workshop.proposed)
  live is_hung = piece.is_in(workshop.design)

  fn show_place() {
    @across = @place.x.to_int()
    @height = @place.height.to_int()
  }

  task follow_piece {
    restart on @place

    show_place()
  }

  fn move() {
    point = Point { x: F64(@across else return), height: F64(@height else return) }
    workshop.apply(piece.moved_to(point))
    if workshop.refusal.is_empty() { show_place() }
  }

  <form aria-label="Place of {piece.title()}" on.submit={move()}>
    <h3>{piece.title()}</h3>
    if piece != :ramp {
      <Measure label="Across" typed={edit @across} actual={@place.x.to_int()}/>
    }
    <Measure label="Height" typed={edit @height} actual={@place.height.to_int()}/>
    <button disabled={@across is none or @height is none}>
      if @is_hung { "Move" } else { "Hang" }
    </button>
    if piece is :hoop(scene) and @is_hung {
      <button
        type="button"
        class="icon"
        aria-label="Remove {scene.title}'s hoop"
        data-tip="Remove this hoop"
        on.click={workshop.unhang(scene)}
      >
        <Icon name={icons.trash}/>
      </button>
    }
    if piece == :platform {
      <label class="brakes">
        "Brakes"
        <select
          value={workshop.design.brakes() else Brakes.usual}
          on.change={workshop.apply(:fit_brakes(value))}
        >
          for brakes in Brakes.all { <option value={brakes.name}>{brakes.label}</option> }
        </select>
      </label>
    }
  </form>
}

view Measure(label: Str, edit typed: Int?, actual: Int?) {
  <label>
    "{label}"
    <input
      inputmode="numeric"
      value={edit @typed}
      on.keydown={if @typed != actual and keys.drops_typing(event) { @typed = actual }}
    />
  </label>
}
