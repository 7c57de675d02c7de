// The paper that takes the ticket's place while a tale is being arranged.
import icons { Icon }
import ./game
import ./rules/design { Brakes, untitled }
import ./rules/piece { Piece, pieces }
import ./script { Script }
import ./typing { AcrossInput, HeightInput }
import ./workshop

pub view Desk() {
  <aside class="desk light" aria-label="Workshop" tabindex="-1">
    <div class="heading">
      <label class="title">
        <span>"Title"</span>
        <input
          autocomplete="off"
          placeholder={untitled}
          value={workshop.design.title}
          on.input={typing.write(:title, :retitle(value))}
          on.keydown={typing.handle_key(:title, event)}
          on.blur={typing.end_spell()}
        />
      </label>
      <Gold/>
    </div>
    <div class="tray" role="radiogroup" aria-label="Piece">
      for piece in pieces key piece.title() { <Tile piece={piece}/> }
    </div>
    if workshop.chosen is some(piece) {
      <Placing piece={piece} key={piece.title()}/>
    } else {
      <p>"Choose a scene to hang, or drag a hoop, the ramp or the platform."</p>
    }
    <Script/>
  </aside>
}

view Gold() {
  <form on.submit={typing.submit_gold()}>
    <label class="figure">
      <span>"Gold"</span>
      <input
        autocomplete="off"
        inputmode="numeric"
        aria-describedby="gold-help"
        placeholder={game.hint_rails.map(rails => "{rails}") else "none"}
        value={typing.gold_text}
        on.input={typing.write_gold(value)}
        on.keydown={typing.handle_key(:gold, event)}
        on.blur={typing.finish()}
      />
    </label>
    <small id="gold-help">"Rails for a gold star. If it's empty, that's your shortest win."</small>
  </form>
}

view Tile(piece: Piece) {
  <label class="tile" class.hung={piece.is_in(workshop.design)} data-tip={piece.title()}>
    <input
      type="radio"
      name="piece"
      aria-label={piece.title()}
      checked={workshop.chosen == piece}
      on.change={workshop.choose(piece)}
    />
    <span aria-hidden="true">
      match piece {
        :hoop(scene) => "{scene.picture}"
        :ramp => "🚩"
        :platform => "🚉"
      }
    </span>
  </label>
}

view Placing(piece: Piece) {
  live is_hung = piece.is_in(workshop.design)

  <form aria-label="Place of {piece.title()}" on.submit={typing.submit_place()}>
    <h3>{piece.title()}</h3>
    if piece != :ramp {
      <label>"Across" <AcrossInput/></label>
    }
    <label>"Height" <HeightInput/></label>
    <button disabled={not typing.has_place}>
      if @is_hung { "Move" } else { "Hang" }
    </button>
    if piece is :hoop(scene) and @is_hung {
      <button
        type="button"
        class="icon"
        aria-label="Remove {scene.title}'s hoop"
        data-tip="Remove this hoop"
        on.click={workshop.unhang(scene)}
      >
        <Icon name={icons.trash}/>
      </button>
    }
    if piece == :platform {
      <label class="brakes">
        "Brakes"
        <select
          value={workshop.design.brakes() else Brakes.usual}
          on.change={workshop.apply(:fit_brakes(value))}
        >
          for brakes in Brakes.all { <option value={brakes.name}>{brakes.label}</option> }
        </select>
      </label>
    }
  </form>
}
