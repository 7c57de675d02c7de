// The parts of a tale that its maker can pick up, and where they can be put down.
import ./car { platform_rails }
import ./design { Change, Design, grid }
import ./field { Point, column_width, highest, last_column, lowest }
import ./scene { Hoop, Scene, hoop_radius }
import ./tale { ramp_drop }

pub type Piece = ramp | platform | hoop(Scene)

pub const pieces: List<Piece> = Scene.all.map(scene => Piece.hoop(scene)) + [:ramp, :platform]

pub fn Piece.title(self) -> Text {
  match self {
    :ramp => "Ramp"
    :platform => "Platform"
    :hoop(scene) => scene.title
  }
}

pub fn Piece.is_in(self, design: Design) -> Bool {
  if self is :hoop(scene) { design.hoop(scene) is not none } else { true }
}

// The ramp's top, the platform's left end or a hoop's center. A scene that isn't hung is offered a
// place where it could be.
pub fn Piece.place(self, design: Design) -> Point {
  match self {
    :ramp => design.ground().ramp().end(:left).point()
    :platform => design.ground().platform()[0].end(:left).point()
    :hoop(scene) => design.hoop(scene)?.center() else free_place(design, scene)
  }
}

// These are so far apart that a hoop or the ramp can be in the way of only one.
const spare_places = List
  .filled_by(28, i => {
    Point { x: F64(90 + 170 * (i % 7)), height: F64(50 + 170 * (i / 7)) }
  })
  .sorted_by(point => point.distance_to(Point { x: 600.0, height: 340.0 }))

fn free_place(design: Design, scene: Scene) -> Point {
  free =
    spare_places.first_where(it => design.after(Piece.hoop(scene).moved_to(it)).fault() is none)
  free else panic("there are more spare places than scenes")
}

// Moves it to the nearest place that it can have.
pub fn Piece.moved_to(self, point: Point) -> Change {
  match self {
    :ramp => :move_ramp(snap(point.height, lowest + ramp_drop, highest))
    :platform => :move_platform(
      (point.x / F64(column_width)).round().to_int_clamped(0, last_column - platform_rails),
      snap(point.height, lowest, highest),
    )
    :hoop(scene) => :hang(Hoop {
      scene,
      x: snap(point.x, hoop_radius, field.width - hoop_radius),
      height: snap(point.height, hoop_radius, highest),
    })
  }
}

fn snap(value: F64, low: Int, high: Int) -> Int {
  grid * (value / F64(grid)).round().to_int_clamped(low.ceil_div(grid), high / grid)
}

// Hoops are drawn in front, so they come first. `reach` is how far off the pointer may be.
pub fn piece_near(design: Design, point: Point, reach: F64) -> Piece? {
  hoop = design.hoops.min_by(it => it.center().distance_to(point))
  to_hoop = hoop?.center().distance_to(point) else F64.infinity()
  if hoop is some(it) and to_hoop <= F64(hoop_radius) { return :hoop(it.scene) }

  // The ramp is held by its car or its rail, and the platform by any of the station.
  top = Piece.ramp.place(design)
  if top.distance_to(point) <= 36.0 + reach { return :ramp }
  left = Piece.platform.place(design)
  (along, above) = (point.x - left.x, point.height - left.height)
  if -reach <= along <= F64(platform_rails * column_width) + reach and -40.0 <= above <= 70.0 {
    return :platform
  }

  if hoop is some(it) and to_hoop <= F64(hoop_radius) + reach { :hoop(it.scene) } else { none }
}
