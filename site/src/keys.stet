// The keyboard's shortcuts, and its way of drawing.
import widgets/shortcuts { Command }
import ./editor
import ./game
import ./hand
import ./rules/design { grid }
import ./rules/field { Point, column_width, highest, lowest }
import ./show
import ./workshop

pub type Action = ride | draw | bend | erase | arrange | hint | undo | redo | cancel

pub const commands: List<Command<Action>> = [
  Command { id: :ride, label: "Ride, or skip to the end", keys: "r" },
  Command { id: :draw, label: "Draw", keys: "d" },
  Command { id: :bend, label: "Bend", keys: "b" },
  Command { id: :erase, label: "Erase", keys: "e" },
  Command { id: :arrange, label: "Arrange your tale, or build", keys: "a" },
  Command { id: :hint, label: "Hint", keys: "h" },
  Command { id: :undo, label: "Undo", keys: "mod+z" },
  Command { id: :redo, label: "Redo", keys: "mod+shift+z" },
  Command { id: :cancel, label: "Stop a stroke or a ride", keys: "escape" },
]

var listener = shortcuts.Listener()

pub fn action_of(event: KeyEvent) -> Action? {
  pressed = try shortcuts.keys_of(event)
  commands.first_where(it => it.keys == pressed)?.id
}

// A text field gives up only Escape. What Undo's and Redo's keys do there is in typing.stet.
pub fn hear_shortcut(event: KeyEvent) {
  match @listener.press(event, commands) else return {
    :ride => game.ride_or_skip()
    :draw => editor.choose(:draw)
    :bend => editor.choose(:bend)
    :erase => editor.choose(:erase)
    :arrange => if workshop.is_arranging { workshop.finish_and_close() } else { workshop.enter() }
    :hint => game.toggle_hint()
    :undo => editor.take_back()
    :redo => editor.redo()
    :cancel if workshop.is_arranging => workshop.drop_work()
    :cancel => if hand.is_held { hand.drop() } else { show.clear() }
  }
}

// The arrow keys move a pointer over the canvas, and Enter presses it and lets it go.
pub fn steer_pen(event: KeyEvent) {
  var point = copy editor.cursor else game.tale.ramp().end(:right).point()
  lift = if event.shift { 50.0 } else { 10.0 }
  match event.key {
    "ArrowLeft" => point.x = max(point.x - F64(column_width), 0.0)
    "ArrowRight" => point.x = min(point.x + F64(column_width), F64(field.width))
    "ArrowUp" => point.height = min(point.height + lift, F64(highest))
    "ArrowDown" => point.height = max(point.height - lift, F64(lowest))
    "Enter" if not event.repeat => toggle_pen(point)
    else => return
  }

  event.prevent_default()
  hand.move(hand.keyboard, point)
}

fn toggle_pen(point: Point) {
  if hand.is_held { return hand.finish(hand.keyboard) }
  hand.press(hand.keyboard, point, editor.least_reach)
}

// The arrow keys carry the chosen piece, and Enter sets it down.
pub fn steer_piece(event: KeyEvent) {
  up = if event.shift { 50.0 } else { F64(grid) }
  across = if workshop.chosen == :platform { F64(column_width) } else { up }
  match event.key {
    "ArrowLeft" => workshop.nudge(-across, 0.0)
    "ArrowRight" => workshop.nudge(across, 0.0)
    "ArrowUp" => workshop.nudge(0.0, up)
    "ArrowDown" => workshop.nudge(0.0, -up)
    "Enter" => workshop.set_down()
    else => return
  }

  event.prevent_default()
}
