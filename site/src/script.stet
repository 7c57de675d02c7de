// The order of a tale's scenes, and the line that each one prints.
import icons { Icon }
import extra/sortable { Sortable }
import ./rules/design { longest_order }
import ./rules/scene { Scene }
import ./rules/story
import ./rules/tale { Beat }
import ./typing
import ./workshop

data Row { id: Int, at: Int, beat: Beat }

pub view Script() {
  // Two rows can be just alike, so these ids are moved along with them, and the focus follows.
  var ids = List.filled_by(longest_order, i => Int(i))
  live order = workshop.design.order
  live rows = List.filled_by(@order.size, at => Row { id: @ids[at], at, beat: @order[at] })
  live hung = Scene.all.filter(scene => workshop.design.hoop(scene) is not none)

  fn move(from: Int, to: Int) {
    id = @ids.remove(from)
    @ids.insert(to, id)
    workshop.apply(:move_beat(from, to))
  }

  <section tabindex="-1">
    <h3>"The order " <small>"{@order.size} of {longest_order}"</small></h3>
    <Sortable
      items={@rows}
      id={row => row.id}
      name={row => row.beat.scene.title}
      label="The order"
      by_handle_only
      on.move={move(value.from.index, value.to.index)}
    >
      view row(row) { <Line at={row.at} beat={row.beat}/> }
    </Sortable>
    if @hung.is_empty() { <p>"Hang a scene, and then add it here."</p> }
    <div class="additions">
      for scene in @hung key scene {
        <button aria-label="Add {scene.title}" on.click={workshop.apply(:add_beat(scene))}>
          <Icon name={icons.plus}/>"{scene.picture} {scene.title}"
        </button>
      }
    </div>
  </section>
}

view Line(at: Int, beat: Beat) {
  live name = "scene {at + 1}, {beat.scene.title}"

  <div class="line">
    <span aria-hidden="true">{beat.scene.picture}</span>
    <input
      aria-label="Line for {@name}"
      autocomplete="off"
      placeholder={story.seen_forward(beat.scene)}
      value={beat.words}
      on.input={typing.write(:line(at), :write_line(at, value))}
      on.keydown={typing.handle_key(:line(at), event)}
      on.blur={typing.end_spell()}
    />
    <button
      class="ghost icon"
      aria-label="Take out {@name}"
      on.click={workshop.apply(:drop_beat(at))}
    >
      <Icon name={icons.x}/>
    </button>
  </div>
}
