// What a tale puts in the fairground, for the track to be built around: the tower, the station and
// the scenes.
import browser
import math { tau }
import ../rules/car { Station, platform_rails }
import ../rules/field { column_width }
import ../rules/scene { Hoop, hoop_radius }
import ../rules/tale { Tale }
import ./brush {
  add_segment, cream, dashes, disc, glow, gold, ground_y, night, outline, picture_width, red, ring,
  shape, sign, write, y_of,
}

pub fn tower(pen: CanvasRenderingContext2D, tale: Tale) {
  top = tale.ramp().end(:left).point()
  (left, y) = (top.x - 54.0, y_of(top.height))
  pen.begin_path()
  add_segment(pen, left, y, left, ground_y)
  add_segment(pen, top.x, y, top.x, ground_y)
  for floor in 0..10 {
    (low, high) = (y_of(top.height * F64(floor) / 10.0), y_of(top.height * F64(floor + 1) / 10.0))
    add_segment(pen, left, low, top.x, high)
    add_segment(pen, top.x, low, left, high)
  }

  outline(pen, "rgb(255 220 200 / 0.35)", 2.2)
  shape(pen, "M{left - 8.0} {y - 4.0} h62 v8 h-62 z m6 0 v-54 h3 v54 z", cream)
  shape(pen, "M{left + 1.0} {y - 58.0} l28 9 l-28 9 z", red)
}

pub fn starting_height(pen: CanvasRenderingContext2D, tale: Tale) {
  y = y_of(F64(tale.start))
  pen.begin_path()
  add_segment(pen, 110.0, y, picture_width, y)
  dashes(pen, "rgb(255 243 214 / 0.3)", 1.2, 8.0, 8.0)
  write(pen, "The car can never climb above this line", 600.0, y - 13.0, "#b3a8cf", size: 14)
}

pub fn station(pen: CanvasRenderingContext2D, place: Station) {
  length = F64(platform_rails * column_width)
  pen.save()
  pen.translate(place.column * column_width, y_of(F64(place.height)))
  glow(pen, length / 2.0, -26.0, 110.0, 40, 0.35)
  shape(pen, "M4 0 v-52 h5 v52 z M{length - 9.0} 0 v-52 h5 v52 z", cream)
  shape(
    pen,
    "M4 8 v{place.height - 8} h8 V8 z M{length - 12.0} 8 v{place.height - 8} h8 V8 z",
    "#7a4a4a",
  )
  shape(pen, "M-4 4 h{length + 8.0} v12 H-4 z", "#a8664f")
  stripe = (length + 16.0) / 9.0
  for i in 0..9 {
    x = F64(i) * stripe - 8.0
    shape(
      pen,
      "M{x} -66 h{stripe} v14 a10 8 0 0 1 {-stripe} 0 z",
      if i % 2 == 0 { red } else { cream },
    )
  }

  sign(pen, "STATION", length / 2.0, 22.0, gold, night)
  pen.restore()
}

pub fn rope(pen: CanvasRenderingContext2D, hoop: Hoop) {
  center = hoop.center()
  pen.begin_path()
  add_segment(pen, center.x, 0.0, center.x, y_of(center.height))
  outline(pen, "rgb(255 201 77 / 0.22)", 1.2)
}

// `flash` is 1 as the car enters the hoop, and fades to 0.
pub fn scene(pen: CanvasRenderingContext2D, hoop: Hoop, flash: F64, seconds: F64) {
  (radius, hue) = (F64(hoop_radius), hoop.scene.hue)
  pen.save()
  pen.translate(hoop.x, y_of(F64(hoop.height)))
  glow(pen, 0.0, 0.0, radius * (2.0 + 1.5 * flash), hue, 0.4 + 0.6 * flash)
  disc(pen, 0.0, 0.0, radius, "hsl({hue} 62% {70.0 + 22.0 * flash}%)")
  ring(pen, 0.0, 0.0, radius - 1.0, "#8a5a1f", 7.0)
  for bulb in 0..16 {
    angle = F64(bulb) * tau / 16.0
    shine = 78.0 + 16.0 * (seconds * 3.0 + angle * 4.0).sin()
    disc(
      pen,
      (radius - 1.0) * angle.cos(),
      (radius - 1.0) * angle.sin(),
      2.5,
      "hsl(45 100% {shine}%)",
    )
  }

  pen.font = "{(44.0 + 20.0 * flash).round()}px serif"
  pen.fill_text(hoop.scene.picture, 0, 2)
  pen.restore()
}

pub fn scene_name(pen: CanvasRenderingContext2D, hoop: Hoop) {
  sign(pen, hoop.scene.title, F64(hoop.x), y_of(F64(hoop.height - hoop_radius - 12)), cream, night)
}
