// The geometry behind the claims in scene.stet.
part of scene

proof fn are_never_met_at_once(a: Hoop, b: Hoop, trail: [Car], step: Int) {
  require a.is_apart_from(b), a.is_entered(trail, step), b.is_entered(trail, step)

  claim a.met_after(trail, step) != b.met_after(trail, step)

  is_never_in_both(trail[step], a, b)

  // Two hoops at one height are too far apart for a step to cross both.
  squares_compare(a.x - b.x, 2 * hoop_radius)
}

proof fn is_never_in_both(car: Car, a: Hoop, b: Hoop) {
  claim if a.is_apart_from(b) { not (a.surrounds(car) and b.surrounds(car)) }

  square_of_gap((car.x - a.x) * fine, (car.x - b.x) * fine, b.x - a.x)
  square_of_gap(car.height - a.height * fine, car.height - b.height * fine, b.height - a.height)
}

proof fn square_of_gap(a: Int, b: Int, gap: Int) {
  require a - b == gap * fine

  claim gap * gap * fine * fine <= 2 * a * a + 2 * b * b
}

// A step that doesn't pass the center's height has an end that's as near to that height as any of
// it is, and no more than 1 unit farther across.
proof fn deep_step_is_seen(hoop: Hoop, before: Car, after: Car, share: Share) {
  require (after.x - before.x).abs() == 1

  claim if hoop.has_within(39, before, after, share) {
    hoop.surrounds(before) or hoop.surrounds(after) or hoop.is_crossed(before, after)
  }

  if hoop.has_within(39, before, after, share) {
    whole = share.whole
    across = ((before.x - hoop.x) * whole + (after.x - before.x) * share.part) * 1000
    (from, to) = (before.height - hoop.height * 1000, after.height - hoop.height * 1000)
    up = from * whole + (to - from) * share.part
    near_point_is_inside(across, up, (before.x - hoop.x) * 1000, 0, whole)
    near_point_is_inside(across, up, (after.x - hoop.x) * 1000, 0, whole)
    squares_compare((before.x - hoop.x) * 1000, 40_000)
    squares_compare((after.x - hoop.x) * 1000, 40_000)
    if 0 <= from <= to or to <= from <= 0 {
      near_point_is_inside(across, up, (before.x - hoop.x) * 1000, from, whole)
    } else if 0 <= to <= from or from <= to <= 0 {
      near_point_is_inside(across, up, (after.x - hoop.x) * 1000, to, whole)
    }
  }
}

// `across` and `up` are `whole` times their real size.
proof fn near_point_is_inside(across: Int, up: Int, x: Int, height: Int, whole: Int) {
  require whole > 0, across * across + up * up <= (39_000 * whole) * (39_000 * whole)
  require (x * whole - across).abs() <= 1000 * whole, (height * whole).abs() <= up.abs()

  claim x * x + height * height <= 40_000 * 40_000

  squares_compare(across, 39_000 * whole)
  squares_compare(x * whole, across.abs() + 1000 * whole)
  squares_compare(height * whole, up)
}

proof fn squares_compare(a: Int, b: Int) { claim (a * a <= b * b) == (a.abs() <= b.abs()) }

proof fn end_is_within(hoop: Hoop, before: Car, after: Car, whole: Int) {
  require hoop.surrounds(after), whole > 0

  claim hoop.has_within(40, before, after, Share { part: whole, whole })
}

proof fn crossing_is_within(hoop: Hoop, before: Car, after: Car, share: Share) {
  require hoop.is_crossed(before, after)
  require share.part == (hoop.height * fine - before.height).abs()
  require share.whole == (after.height - before.height).abs()

  claim hoop.has_within(40, before, after, share)

  across = (before.x - hoop.x) * share.whole + (after.x - before.x) * share.part
  prove (before.height - hoop.height * 1000) * share.whole
      + (after.height - before.height) * share.part
    == 0
  prove across.abs() <= 40 * share.whole
  squares_compare(across * 1000, 40_000 * share.whole)
}
