import ./blueprint
import ./design { blank }
import ./gesture { Tool }
import ./helpers { dragged, place_of, shy_ghost, wolf_at }

fn move(piece: Piece, x: F64, height: F64) -> Change { piece.moved_to(Point { x, height }) }

test move {
  :hoop(:wolf), 442.6, 322.4   => wolf_at(445, 320)
  :hoop(:wolf), -50.0, -50.0   => wolf_at(40, 40)
  :hoop(:wolf), 5000.0, 5000.0 => wolf_at(1160, 580)
  :ramp, 600.0, 548.0          => :move_ramp(550)
  :ramp, 0.0, 0.0              => :move_ramp(45)
  :ramp, 0.0, 700.0            => :move_ramp(580)
  :platform, 139.0, 83.0       => :move_platform(3, 85)
  :platform, -50.0, 0.0        => :move_platform(0, 20)
  :platform, 1200.0, 700.0     => :move_platform(26, 580)
}

test "wherever a piece is let go, it's on the grid" (x: F64, height: F64) {
  piece: Piece = each(Piece.ramp, Piece.platform, Piece.hoop(:moon))
  expect shy_ghost.after(move(piece, x, height)).fault() != :out_of_place
}

test "all 17 scenes can be hung where they're offered, and a piece that's put back hasn't moved" {
  var design = copy blank
  for piece in pieces { design = design.after(piece.moved_to(piece.place(design))) }

  expect design.hoops.size == 17 and design.fault() is none
  for piece in pieces {
    expect design.after(piece.moved_to(piece.place(design))).is_same_as(design)
  }
}

fn held_at(x: F64, height: F64) -> Piece? { piece_near(shy_ghost, Point { x, height }, 24.0) }

test held_at {
  1000.0, 200.0 => :hoop(:wolf)
  1060.0, 200.0 => :hoop(:wolf)
  1070.0, 200.0 => none
  62.0, 520.0   => :ramp
  120.0, 476.0  => :ramp
  200.0, 140.0  => :platform
  200.0, 160.0  => none
}

// These are few, so that rails, the ramp and the platform often land on each other.
type Across = Int where 0 <= it <= 7
type Level = Int where 0 <= it <= 3
data Spot { across: Across, level: Level }
type Work = move(is_ramp: Bool, to: Spot) | use(Tool, from: Spot, to: Spot)

fn Spot.point(self, side: F64) -> Point {
  Point { x: side + F64(40 * @across), height: [20.0, 60.0, 80.0, 580.0][@level] }
}

test "wherever the ramp and the platform go, no rail moves, and every tool still works" (
  steps: [Work; 12],
  is_on_right: Bool,
) {
  side = if is_on_right { 920.0 } else { 0.0 }
  var design = copy blank, code = ""
  for step in steps {
    track = blueprint.fit(design.ground(), code) else panic("the track was lost")
    match step {
      :move(is_ramp, to) => {
        piece: Piece = if is_ramp { :ramp } else { :platform }
        moved = design.after(piece.moved_to(to.point(side)))
        if moved.fault() is none { design = moved }
        after = blueprint.fit(design.ground(), code) else panic("the track was lost")
        expect track.rails[5..].all(rail => after.rails.has(rail))
      }
      :use(tool, from, to) => {
        path = [from, to].map(spot => place_of(spot.point(side)))
        changed = dragged(track, path, tool: tool, tale: design.ground())
        code = blueprint.encode(design.ground(), changed)
      }
    }
  }
}
