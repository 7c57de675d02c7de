// The scenes that tales are made of, and how a ride comes to see them.
import json { Json }
import ./car { Car, is_lawful_step }
import ./curve { fine }
import ./field { Across, Height, Point }

part proofs/scene

// `hue` is a scene's color, in degrees round the color wheel.
pub table Scene | title: Str | picture: Str | hue: Int {
  castle        | "Castle"   | "🏰"         | 222
  dragon        | "Dragon"   | "🐉"         | 12
  wedding       | "Wedding"  | "💒"         | 322
  home          | "Home"     | "🏡"         | 40
  forest        | "Forest"   | "🌲"         | 85
  wolf          | "Wolf"     | "🐺"         | 262
  granny        | "Granny"   | "👵"         | 345
  ship          | "Ship"     | "⛵"         | 195
  whale         | "Whale"    | "🐳"         | 232
  treasure      | "Treasure" | "💎"         | 285
  storm         | "Storm"    | "⛈️"         | 212
  frog          | "Frog"     | "🐸"         | 172
  kiss          | "Kiss"     | "💋"         | 48
  ghost         | "Ghost"    | "👻"         | 272
  rocket        | "Rocket"   | "🚀"         | 24
  moon          | "Moon"     | "🌙"         | 245
  feast         | "Feast"    | "🍰"         | 160
}

pub Scene is Json

pub const hoop_radius = 40

// A scene hangs in a hoop, which the car rides through.
pub data Hoop is Json { scene: Scene, x: Across, height: Height }

// With no two touching there's never a tie for which came first, and another hoop is another scene.
pub type Hoops = List<Hoop> where are_apart(it)

fn are_apart(hoops: [Hoop]) -> Bool {
  claim result == every i, hoop in hoops {
    every j in 0..i { hoop.is_apart_from(hoops[j]) }
  }

  for i, hoop in hoops {
    if not hoops[..i].all(other => hoop.is_apart_from(other)) { return false }
  }

  true
}

pub fn Hoop.is_apart_from(self, other: Hoop) -> Bool {
  (across, up) = (@x - other.x, @height - other.height)
  @scene != other.scene and across * across + up * up > 4 * hoop_radius * hoop_radius
}

pub fn Hoop.center(self) -> Point { Point { x: F64(@x), height: F64(@height) } }

pub fn Hoop.surrounds(self, car: Car) -> Bool {
  across = (car.x - @x) * fine
  up = car.height - @height * fine
  across * across + up * up <= hoop_radius * fine * hoop_radius * fine
}

// A steep step can go in at a hoop's side and out again. It's only 1 unit across, so if it gets any
// deeper than that, it passes the height of the hoop's center.
fn Hoop.is_crossed(self, before: Car, after: Car) -> Bool {
  max((before.x - @x).abs(), (after.x - @x).abs()) <= hoop_radius
    and min(before.height, after.height) < @height * fine < max(before.height, after.height)
}

pub fn Hoop.is_entered(self, trail: [Car], step: Int) -> Bool {
  claim never panics

  0 < step < trail.size
    and not @surrounds(trail[step - 1])
    and (@surrounds(trail[step]) or @is_crossed(trail[step - 1], trail[step]))
}

// How far the wheels had risen or dropped in the step that entered this hoop, at a place inside it.
fn Hoop.met_after(self, trail: [Car], step: Int) -> Int {
  require 0 < step < trail.size

  height: Int = if @surrounds(trail[step]) { trail[step].height } else { @height * fine }
  (height - trail[step - 1].height).abs()
}

// A place that's `part / whole` of the way along the straight line from one step to the next.
spec data Share { part: Int, whole: Int }

spec fn Hoop.has_within(self, radius: Int, before: Car, after: Car, share: Share) -> Bool {
  across = ((before.x - @x) * share.whole + (after.x - before.x) * share.part) * 1000
  up = (before.height - @height * 1000) * share.whole + (after.height - before.height) * share.part
  limit = radius * 1000 * share.whole
  0 <= share.part <= share.whole and share.whole > 0 and across * across + up * up <= limit * limit
}

// Wheels that were outside a hoop have entered it if they end a step in it, or get 1 unit inside.
pub proof fn no_entry_is_missed(hoop: Hoop, trail: [Car], step: Int, share: Share) {
  require 0 < step < trail.size, is_lawful_step(trail[step - 1], trail[step])

  spec before = trail[step - 1]
  spec after = trail[step]
  spec was_inside = hoop.has_within(40, before, after, Share { part: 0, whole: 1 })
  spec ends_inside = hoop.has_within(40, before, after, Share { part: 1, whole: 1 })
  claim if ends_inside or hoop.has_within(39, before, after, share) {
    hoop.is_entered(trail, step) == not was_inside
  }

  deep_step_is_seen(hoop, before, after, share)
}

// Wheels that stay outside a hoop haven't entered it, and they really were inside where it was met.
pub proof fn no_entry_is_invented(hoop: Hoop, trail: [Car], step: Int) {
  require hoop.is_entered(trail, step)

  spec rise = (trail[step].height - trail[step - 1].height).abs()
  spec share = if rise == 0 {
    Share { part: 1, whole: 1 }
  } else {
    Share { part: hoop.met_after(trail, step), whole: rise }
  }

  claim hoop.has_within(40, trail[step - 1], trail[step], share)

  if hoop.surrounds(trail[step]) {
    end_is_within(hoop, trail[step - 1], trail[step], share.whole)
  } else {
    crossing_is_within(hoop, trail[step - 1], trail[step], share)
  }
}

// `step` is where in the trail the car entered the hoop, and `met_after` is where in that step.
// `turns` is how often it had turned.
pub data Sighting { scene: Scene, step: Int, met_after: Int, turns: Int }

spec fn Sighting.is_before(self, step: Int, met_after: Int) -> Bool {
  @step < step or (@step == step and @met_after < met_after)
}

pub spec fn is_true_record(seen: [Sighting], trail: [Car], hoops: [Hoop]) -> Bool {
  is_nothing_invented(seen, trail, hoops)
    and is_in_order(seen)
    and (every step in 0..trail.size { is_nothing_missed(seen, trail, hoops, step) })
}

spec fn is_nothing_invented(seen: [Sighting], trail: [Car], hoops: [Hoop]) -> Bool {
  every sighting in seen {
    0 < sighting.step < trail.size
      and sighting.turns == trail[sighting.step].turns
      and (any hoop in hoops {
        hoop.scene == sighting.scene
          and hoop.is_entered(trail, sighting.step)
          and hoop.met_after(trail, sighting.step) == sighting.met_after
      })
  }
}

// No entry is recorded twice, and a scene only comes twice running if the car has turned in
// between.
spec fn is_in_order(seen: [Sighting]) -> Bool {
  every later in 1..seen.size {
    (every earlier in 0..later {
      seen[earlier].is_before(seen[later].step, seen[later].met_after)
    })
      and (seen[later - 1].scene != seen[later].scene or seen[later - 1].turns != seen[later].turns)
  }
}

// As the car enters a hoop, the latest scene in the record is that one, seen since the last turn.
spec fn is_nothing_missed(seen: [Sighting], trail: [Car], hoops: [Hoop], step: Int) -> Bool {
  every hoop in hoops {
    if hoop.is_entered(trail, step) {
      met_after = hoop.met_after(trail, step)
      any i in 0..seen.size {
        seen[i].scene == hoop.scene
          and seen[i].turns == trail[step].turns
          and seen[i].is_before(step, met_after + 1)
          and (i == seen.size - 1 or not seen[i + 1].is_before(step, met_after + 1))
      }
    }
  }
}

pub fn sightings(trail: [Car], hoops: Hoops) -> List<Sighting> {
  claim is_true_record(result, trail, hoops)

  var seen = List<Sighting>()
  for step in 1..trail.size {
    turns = trail[step].turns
    entered = hoops_entered(trail, step, hoops)
    for at, hoop in entered {
      invariant is_nothing_invented(seen, trail, hoops) and is_in_order(seen)
      invariant every sighting in seen {
        sighting.step < step
          or (at > 0 and sighting.is_before(step, entered[at - 1].met_after(trail, step) + 1))
      }

      invariant every done in 0..step { is_nothing_missed(seen, trail, hoops, done) }
      invariant is_nothing_missed(seen, trail, entered[..at], step)

      // Weaving in and out of a hoop's rim is all one pass, until a turn or another hoop.
      if seen.last() is some(latest) and latest.scene == hoop.scene and latest.turns == turns {
        continue
      }

      seen.push(Sighting { scene: hoop.scene, step, met_after: hoop.met_after(trail, step), turns })
    }
  }

  seen
}

// A step that's long enough to go through one hoop can reach another too.
fn hoops_entered(trail: [Car], step: Int, hoops: Hoops) -> List<Hoop> {
  proved require 0 < step < trail.size

  claim every hoop in result { hoops.has(hoop) and hoop.is_entered(trail, step) }
  claim every hoop in hoops {
    if hoop.is_entered(trail, step) { result.has(hoop) }
  }

  claim every later, hoop in result {
    every earlier in 0..later {
      result[earlier].met_after(trail, step) < hoop.met_after(trail, step)
    }
  }

  var entered = hoops.filter(hoop => hoop.is_entered(trail, step))
  prove every i, a in entered {
    every j in 0..i {
      a.met_after(trail, step) != entered[j].met_after(trail, step)
    }
  } by {
    are_never_met_at_once(a, entered[j], trail, step)
  }

  entered.sort_by(hoop => hoop.met_after(trail, step))
  entered
}
