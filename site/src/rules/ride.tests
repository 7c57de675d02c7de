import ./car { Station }
import ./scene { Hoop, Hoops }
import ./tale { Beat }
import ./track { Branch, Rail, line }

// The way out dips through the castle and climbs through the dragon. The way back forks off at
// column 10, between the two, and runs down to a station under the castle.
const outward_rails = line(3, [376, 340, 310, 300, 290, 280, 270, 270, 280, 300, 350, 420, 480])
const homeward_rails = line(6, [100, 130, 190, 250, 270])

fn tale_of(scenes: [Scene]) -> Tale {
  Tale {
    title: "A test",
    beats: scenes.map(scene => Beat { scene, words: "" }),
    hoops: [
      Hoop { scene: :dragon, x: 460, height: 290 },
      Hoop { scene: :castle, x: 240, height: 300 },
    ],
    start: 400,
    station: Station { column: 2, height: 100 },
  }
}

const told = tale_of([:castle, :dragon, :dragon])

fn track_of(rails: List<Rail>) -> Track { Track { rails: told.bare_track().rails + rails } }

test "the tale, told in order and ending in the station, wins" {
  ride = Ride(told, track_of(outward_rails + homeward_rails))
  expect ride.scenes() == [:castle, :dragon, :dragon]
  expect ride.seen.map(sighting => sighting.turns) == [0, 0, 1]
  expect ride.ending == :in_station and ride.is_won
}

test "stopping in the station doesn't win a shorter, longer or shuffled tale" {
  track = track_of(outward_rails + homeward_rails)
  expect not Ride(tale_of([:castle, :dragon]), track).is_won
  expect not Ride(tale_of([:castle, :dragon, :dragon, :castle]), track).is_won
  expect not Ride(tale_of([:dragon, :castle, :dragon]), track).is_won
}

test "the right scenes don't win if the car stops short of the station" {
  ride = Ride(told, track_of(outward_rails + line(7, [500, 100, 100, 270])))
  expect ride.scenes()[..3] == told.scenes()
  expect ride.ending == :stranded and not ride.is_won

  fallen = Ride(told, Track { rails: [told.ramp()] + outward_rails + homeward_rails })
  expect fallen.scenes() == told.scenes()
  expect fallen.ending == :fell and not fallen.is_won
}

// How a ride ends that rocks to a stop at this joint, beside a platform from (400, 100) to (560,
// 100).
fn ending_in_dip(column: Int, height: Int) -> Ending {
  tale = Tale { ..told, station: Station { column: 10, height: 100 } }
  slope = List.filled_by(column - 3, i => 376 - 15 * i)
  ride = Ride(tale, Track { rails: tale.bare_track().rails + line(3, slope + [height, 400]) })
  expect ride.last_car().x == column * 40 and ride.last_car().height == height * 1000
  ride.ending
}

test ending_in_dip {
  12, 112 => :in_station
  12, 113 => :stranded
  12, 88  => :in_station
  12, 87  => :stranded
  10, 112 => :in_station
  14, 88  => :in_station
  9, 101  => :stranded
  15, 101 => :stranded
}

test "with the fork switched, the scenes come back in reverse" {
  var track = track_of(outward_rails + homeward_rails)
  track.switch(Branch { rail: homeward_rails[3], heading: :left })
  expect Ride(told, track).scenes()[..4] == [:castle, :dragon, :dragon, :castle]
}

test "weaving through a hoop's rim twice is one pass" {
  hoop = Hoop { scene: :castle, x: 240, height: 300 }
  ride = Ride(Tale { ..told, hoops: [hoop] }, track_of(line(3, [376, 330, 300, 250, 300, 300])))
  expect List.filled_by(ride.trail.size, i => i).count(i => hoop.is_entered(ride.trail, i)) == 2
  expect ride.scenes() == [:castle]
}

test "any hills make a ride that ends without a panic" (out: [u8; 20], back: [u8; 8]) {
  hills = line(3, [376] + out.map(height => 20 + Int(height) * 2))
  branch = line(2, back.map(height => 20 + Int(height) * 2) + [Int(hills[7].left)])
  expect Ride(told, track_of(hills + branch)).trail.all(car => car.height <= 400_000)
}

test "a fork above the stall is noticed, and one below it isn't" {
  too_high = track_of(outward_rails + line(13, [440, 420]))
  expect Ride(told, too_high).fell_short_of_fork(too_high)

  track = track_of(outward_rails + homeward_rails)
  ride = Ride(told, track)
  expect not ride.fell_short_of_fork(track)
  expect ride.stalls().map(car => car.x / 40) == [13]
}

test "a car that stalls right on a fork's joint hasn't got through it, and that's noticed" {
  branch = Rail { column: 4, left: 200, right: 388 }
  track = track_of(line(3, [376, 300, 388, 560]) + [branch])
  ride = Ride(told, track)
  expect ride.stalls()[0].point() == branch.end(:right).point()
  expect ride.ending == :stranded and ride.fell_short_of_fork(track)
}

test "the record goes from hoop to hoop just as the car does" (
  hills: [u8; 6],
  places: [(u8, u8); 3],
) {
  // The hoops hang one above another without touching, so that hills weave among them.
  hoops = List.filled_by(3, i => Hoop {
    scene: Scene.all[i],
    x: 200 + Int(places[i].0) % 80,
    height: 110 + 100 * i + Int(places[i].1) % 20,
  })

  ride = Ride(Tale { ..told, hoops }, track_of(line(3, [376] + hills.map(up => 100 + Int(up)))))
  inside = ride.trail.flat_map(car => hoops.filter(hoop => hoop.surrounds(car)))
  expect without_repeats(ride.scenes()) == without_repeats(inside.map(hoop => hoop.scene))
}

const high_start = Tale { ..told, start: 550 }

// The car creeps off the end of this, and falls 50 units a step from (524, 438) to (532, 38).
const topple = line(3, [526, 480, 496, 481, 472, 488, 465, 479, 458, 475, 520])

// On this it climbs and drops some 20 units a step, both ways.
const gorge = line(3, [526, 520, 20, 580])

fn ride_among(hoops: Hoops, rails: List<Rail>) -> Ride {
  Ride(Tale { ..high_start, hoops }, Track { rails: [high_start.ramp()] + rails })
}

test "two hoops that the car gets into in one step are recorded in the order passed" {
  // One step goes from (527, 288) to (528, 238), through the frog and then into or through the
  // kiss.
  frog = Hoop { scene: :frog, x: 490, height: 273 }
  kiss =
    each(Hoop { scene: :kiss, x: 563, height: 239 }, Hoop { scene: :kiss, x: 566, height: 247 })
  ride = ride_among(if each(true, false) { [frog, kiss] } else { [kiss, frog] }, topple)
  expect ride.scenes() == [:frog, :kiss] and ride.seen[0].step == ride.seen[1].step
}

type Aside = Int where 33 <= it <= 41

test "the record agrees with a walk along each step, with a hoop on either side of a steep way" (
  is_falling: Bool,
  at: u8,
  asides: (Aside, Aside),
  lifts: (i8, i8),
) {
  rails = if is_falling { topple } else { gorge }
  trail = ride_among([], rails).trail
  steps = List.filled_by(trail.size - 1, i => i + 1)
  steep = steps.filter(i => (trail[i].height - trail[i - 1].height).abs() > 15_000)
  car = trail[steep[Int(at) % steep.size]]
  height = Int(car.height) / 1000
  hoops = Hoops.of([
    Hoop { scene: :frog, x: car.x - asides.0, height: (height + Int(lifts.0) / 3).clamp(20, 580) },
    Hoop { scene: :kiss, x: car.x + asides.1, height: (height + Int(lifts.1) / 3).clamp(20, 580) },
  ]) else return

  // The last unit inside the rim may or may not count, between two steps.
  (fewest, most) = (walk(trail, hoops, 39.0), walk(trail, hoops, 40.01))
  recorded = ride_among(hoops, rails).seen.map(sighting => (sighting.scene, sighting.turns))
  expect is_among(fewest, recorded) and is_among(recorded, most)
}

// Each pass through a hoop, and the turns before it, as seen from 250 places in every step.
fn walk(trail: [Car], hoops: [Hoop], radius: F64) -> List<(Scene, Int)> {
  var passes = List<(Scene, Int)>()
  for step in 1..trail.size {
    (from, to) = (trail[step - 1].point(), trail[step].point())
    near =
      hoops.filter(hoop => 40.0 < hoop.center().distance_to(from) <= 40.0 + from.distance_to(to))
    if near.is_empty() { continue }
    for part in 1..=250 {
      point = from.toward(to, F64(part) / 250.0)
      for hoop in near {
        pass = (hoop.scene, trail[step].turns)
        is_inside = hoop.center().distance_to(point) <= if part == 250 { 40.0 } else { radius }
        if is_inside and passes.last() != pass { passes.push(pass) }
      }
    }
  }

  passes
}

// Whether all of these come in the other list, in the same order.
fn is_among(these: [(Scene, Int)], others: [(Scene, Int)]) -> Bool {
  var found = 0
  for other in others {
    if these.get(found) == other { found += 1 }
  }

  found == these.size
}

fn without_repeats(scenes: [Scene]) -> List<Scene> {
  var kept = List<Scene>()
  for scene in scenes {
    if kept.last() != scene { kept.push(scene) }
  }

  kept
}
