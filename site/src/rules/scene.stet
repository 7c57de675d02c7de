// The scenes that tales are made of, and how a ride comes to see them.
import ./car { Car, is_lawful_step }
import ./curve { fine }
import ./field { Across, Height, Point }

// `hue` is a scene's color, in degrees round the color wheel.
pub table Scene | title: Str | picture: Str | hue: Int {
  castle        | "Castle"   | "🏰"         | 222
  dragon        | "Dragon"   | "🐉"         | 12
  wedding       | "Wedding"  | "💒"         | 322
  home          | "Home"     | "🏡"         | 40
  forest        | "Forest"   | "🌲"         | 85
  wolf          | "Wolf"     | "🐺"         | 262
  granny        | "Granny"   | "👵"         | 345
  ship          | "Ship"     | "⛵"         | 195
  whale         | "Whale"    | "🐳"         | 232
  treasure      | "Treasure" | "💎"         | 285
  storm         | "Storm"    | "⛈️"         | 212
  frog          | "Frog"     | "🐸"         | 172
  kiss          | "Kiss"     | "💋"         | 48
  ghost         | "Ghost"    | "👻"         | 272
  rocket        | "Rocket"   | "🚀"         | 24
  moon          | "Moon"     | "🌙"         | 245
  feast         | "Feast"    | "🍰"         | 160
}

pub const hoop_radius = 40

// A scene hangs in a hoop, which the car rides through.
pub data Hoop { scene: Scene, x: Across, height: Height }

// With no two touching there's never a tie for which came first, and another hoop is another scene.
pub type Hoops = List<Hoop> where are_apart(it)

fn are_apart(hoops: [Hoop]) -> Bool {
  claim result == every i, hoop in hoops {
    every j in 0..i { hoop.is_apart_from(hoops[j]) }
  }

  for i, hoop in hoops {
    if not hoops[..i].all(other => hoop.is_apart_from(other)) { return false }
  }

  true
}

fn Hoop.is_apart_from(self, other: Hoop) -> Bool {
  (across, up) = (@x - other.x, @height - other.height)
  @scene != other.scene and across * across + up * up > 4 * hoop_radius * hoop_radius
}

proof fn is_never_in_both(car: Car, a: Hoop, b: Hoop) {
  claim if a.is_apart_from(b) { not (a.surrounds(car) and b.surrounds(car)) }

  square_of_gap((car.x - a.x) * fine, (car.x - b.x) * fine, b.x - a.x)
  square_of_gap(car.height - a.height * fine, car.height - b.height * fine, b.height - a.height)
}

proof fn square_of_gap(a: Int, b: Int, gap: Int) {
  require a - b == gap * fine

  claim gap * gap * fine * fine <= 2 * a * a + 2 * b * b
}

pub fn Hoop.center(self) -> Point { Point { x: F64(@x), height: F64(@height) } }

pub fn Hoop.surrounds(self, car: Car) -> Bool {
  across = (car.x - @x) * fine
  up = car.height - @height * fine
  across * across + up * up <= hoop_radius * fine * hoop_radius * fine
}

pub fn Hoop.is_entered(self, trail: [Car], step: Int) -> Bool {
  claim never panics

  0 < step < trail.size and @surrounds(trail[step]) and not @surrounds(trail[step - 1])
}

// A place on the straight line that the wheels take in one step, which is `part / whole` of the way.
spec data Share { part: Int, whole: Int }

spec fn Hoop.has_within(self, radius: Int, before: Car, after: Car, share: Share) -> Bool {
  across = ((before.x - @x) * share.whole + (after.x - before.x) * share.part) * 1000
  up = (before.height - @height * 1000) * share.whole + (after.height - before.height) * share.part
  limit = radius * 1000 * share.whole
  0 <= share.part <= share.whole and share.whole > 0 and across * across + up * up <= limit * limit
}

// Wheels that get 1 unit inside a hoop have entered it, wherever in a step that is.
pub proof fn no_entry_is_missed(hoop: Hoop, trail: [Car], step: Int, share: Share) {
  require 0 < step < trail.size, is_lawful_step(trail[step - 1], trail[step])

  claim if hoop.has_within(39, trail[step - 1], trail[step], share) {
    hoop.surrounds(trail[step - 1]) or hoop.is_entered(trail, step)
  }
}

// `step` is where in the trail the car entered the hoop, and `turns` is how often it had turned.
pub data Sighting { scene: Scene, step: Int, turns: Int }

pub spec fn is_true_record(seen: [Sighting], trail: [Car], hoops: [Hoop]) -> Bool {
  is_nothing_invented(seen, trail, hoops)
    and is_in_order(seen)
    and (every step in 0..trail.size { is_nothing_missed(seen, trail, hoops, step) })
}

spec fn is_nothing_invented(seen: [Sighting], trail: [Car], hoops: [Hoop]) -> Bool {
  every sighting in seen {
    0 < sighting.step < trail.size
      and sighting.turns == trail[sighting.step].turns
      and (any hoop in hoops {
        hoop.scene == sighting.scene and hoop.is_entered(trail, sighting.step)
      })
  }
}

// No step is recorded twice, and a scene only comes twice running if the car has turned in between.
spec fn is_in_order(seen: [Sighting]) -> Bool {
  every later in 1..seen.size {
    (every earlier in 0..later { seen[earlier].step < seen[later].step })
      and (seen[later - 1].scene != seen[later].scene or seen[later - 1].turns != seen[later].turns)
  }
}

// As the car enters a hoop, the latest scene in the record is that one, seen since the last turn.
spec fn is_nothing_missed(seen: [Sighting], trail: [Car], hoops: [Hoop], step: Int) -> Bool {
  every hoop in hoops {
    if hoop.is_entered(trail, step) {
      any i in 0..seen.size {
        seen[i].scene == hoop.scene
          and seen[i].turns == trail[step].turns
          and seen[i].step <= step
          and (i == seen.size - 1 or step < seen[i + 1].step)
      }
    }
  }
}

pub fn sightings(trail: [Car], hoops: Hoops) -> List<Sighting> {
  claim is_true_record(result, trail, hoops)

  var seen = List<Sighting>()
  for step, car in trail {
    for at, hoop in hoops {
      invariant is_nothing_invented(seen, trail, hoops) and is_in_order(seen)
      invariant every sighting in seen {
        sighting.step < step
          or (sighting.step == step and any j in 0..at { hoops[j].surrounds(car) })
      }

      invariant every done in 0..step { is_nothing_missed(seen, trail, hoops, done) }
      invariant is_nothing_missed(seen, trail, hoops[..at], step)

      if not hoop.is_entered(trail, step) { continue }
      prove every j in 0..at { not hoops[j].surrounds(car) } by {
        is_never_in_both(car, hoop, hoops[j])
      }

      // Weaving in and out of a hoop's rim is all one pass, until a turn or another hoop.
      if seen.last() is some(latest) and latest.scene == hoop.scene and latest.turns == car.turns {
        continue
      }

      seen.push(Sighting { scene: hoop.scene, step, turns: car.turns })
    }
  }

  seen
}
