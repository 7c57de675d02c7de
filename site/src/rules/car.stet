// The car moves sideways one unit at a time. Its energy is counted as the height that it could
// still climb to, so its speed comes from how far it is below that.
import json { Json }
import ./curve { Curve, FineHeight, ceiling, fine }
import ./field { Heading, Height, Joint, Point, column_width, last_column }
import ./flight { Flight, Rise }
import ./losses { can_go, flight_of, is_fair_flight, is_fair_roll, most_drag }
import ./track { Rail, Track }

// The wheels lose this much energy at every step.
const wheel_friction = 55

// The air takes one part in this many of the car's motion, for each unit that it travels.
const drag_divisor = 4500

pub const platform_rails = 4

// The whole platform has to be in the field.
pub type StationColumn = Int where 0 <= it <= last_column - platform_rails

// `brakes` is the extra energy that each step along the platform takes.
pub data Station is Json { column: StationColumn, height: Height, brakes: u16 = 2400 }

// A car that stops no farther than this above or below the platform is in the station.
const station_margin = 12

pub fn Station.holds(self, car: Car) -> Bool {
  @spans(car) and (car.height - @height * fine).abs() <= station_margin * fine
}

// The brakes only reach a car that's at the platform's very height.
pub fn Station.slows(self, car: Car) -> Bool {
  claim result
    == (car.footing is :rail(_)
      and car.height == @height * 1000
      and 0 <= car.x - @column * 40 <= 160)

  @spans(car) and car.height == @height * fine
}

// Whether a car is on any rail between the platform's two ends.
fn Station.spans(self, car: Car) -> Bool {
  car.footing is :rail(_)
    and @column * column_width <= car.x <= (@column + platform_rails) * column_width
}

pub type Footing = rail(Curve) | air(Flight) | ground

pub type Car {
  pub readonly x: Int,
  pub readonly height: FineHeight,
  pub readonly energy: FineHeight,
  pub readonly heading: Heading,
  pub readonly turns: Int,
  pub readonly footing: Footing,
}
  claim @height <= @energy
  claim match @footing {
    :rail(curve) => curve.rail.spans(@x) and @height == curve.height_at(@x)
    :air(_) => @height > 0
    :ground => @height == 0
  }
  // Every step costs energy, which limits how far a car can get and how often it can turn.
  claim @energy - ceiling <= @x <= field.width + ceiling - @energy
  claim 0 <= @turns <= ceiling - @energy

// A car at rest on the left end of a rail.
pub fn Car.new(curve: Curve) -> Car {
  height = curve.rail.left * fine
  x = curve.rail.column * column_width
  Car { x, height, energy: height, heading: :right, turns: 0, footing: :rail(curve) }
}

pub fn Car.point(self) -> Point { Point { x: F64(@x), height: F64(@height) / F64(fine) } }

// The part of the car's energy that's in its speed.
pub fn Car.motion(self) -> Int { @energy - @height }

// What holds between each position of the car and the next.
pub spec fn is_lawful_step(before: Car, after: Car) -> Bool {
  has_turned = after.heading != before.heading
  after.energy < before.energy
    and after.x == before.x + after.heading.sign()
    and after.turns == before.turns + (if has_turned { 1 } else { 0 })
    // Nothing bounces. A car turns only by losing all of its speed and rolling back down.
    and (not has_turned or after.energy < before.height)
}

// If the car is on a rail, that's one of this track's, and has the shape that's drawn for it.
pub spec fn Car.keeps_to(self, track: Track) -> Bool {
  if @footing is :rail(curve) {
    track.rails.has(curve.rail) and curve == Curve(track, curve.rail)
  }
}

pub spec fn Car.rail(self) -> Rail? {
  if @footing is :rail(curve) { curve.rail } else { none }
}

pub spec fn Car.is_at(self, joint: Joint) -> Bool {
  @footing is :rail(_) and @x == joint.column * column_width and @height == joint.height * fine
}

// The rail for a rolling car's next step this way: its own, or at the end of that, the way on.
pub spec fn Car.rail_toward(self, heading: Heading, track: Track) -> Rail? {
  rail = try @rail()
  if @is_at(rail.end(heading)) { track.way_on(rail.end(heading), heading) } else { rail }
}

// A rolling car only changes rails at a joint, and only leaves them at a loose end.
pub spec fn follows_rails(before: Car, after: Car, track: Track) -> Bool {
  (if before.rail_toward(after.heading, track) is some(rail) { after.rail() == rail })
    and (if after.rail() is some(rail) { rail.spans(before.x) })
}

spec fn starts_over(before: Car, after: Car, curve: Curve) -> Bool {
  curve.rail.spans(before.x)
    and curve.rail.spans(after.x)
    and curve.height_at(before.x) <= before.height
}

spec fn drops_through(before: Car, after: Car, curve: Curve) -> Bool {
  starts_over(before, after, curve) and after.height < curve.height_at(after.x)
}

// A flying car only drops through rails if it hasn't the energy to get onto the highest of them.
spec fn lands_if_it_can(before: Car, after: Car, track: Track) -> Bool {
  (every rail in track.rails { not drops_through(before, after, Curve(track, rail)) })
    or (after.footing is not :rail(_) and any rail in track.rails {
      drops_through(before, after, Curve(track, rail))
        and Curve(track, rail).height_at(after.x) > after.energy
    })
}

// Returns none once the car has stopped for good.
pub fn Car.next(self, track: Track, station: Station) -> Car? {
  claim never panics
  claim terminates
  claim if result is some(after) { is_lawful_step(self, after) }
  claim if result is some(after) { follows_rails(self, after, track) }
  claim if result is some(after) and @keeps_to(track) { after.keeps_to(track) }
  claim if result is some(after) and @rail_toward(after.heading, track) is none {
    lands_if_it_can(self, after, track)
  }

  // It turns only when it can't go on, and stops only on the ground or when it can't go either way.
  claim if @keeps_to(track) and can_go(self, @heading, track, station) {
    result?.heading == @heading
  }

  claim if @keeps_to(track) and can_go(self, @heading.opposite(), track, station) {
    result is not none
  }

  claim if @footing is :air(_) { result?.heading == @heading }
  claim if @footing is :ground { result is none }

  // It loses no more than friction, the brakes and a landing take.
  claim if result is some(after) and @rail_toward(after.heading, track) is not none {
    is_fair_roll(self, after, station)
  }

  claim if result is some(after) and @rail_toward(after.heading, track) is none {
    flight_of(self) is some(flight) and is_fair_flight(self, after, flight)
  }

  match @footing {
    :rail(curve) => {
      if @roll(curve, track, station) is some(onward) { return onward }
      stalled = Car { ..self, energy: @height, heading: @heading.opposite() }
      back = try stalled.roll(curve, track, station)
      Car { ..back, turns: @turns + 1 }
    }
    :air(flight) => @fly(flight, track)
    :ground => none
  }
}

spec fn is_step_onward(before: Car, after: Car) -> Bool {
  after.heading == before.heading and is_lawful_step(before, after)
}

// Returns none if the car hasn't the energy for another step in this direction.
fn Car.roll(self, curve: Curve, track: Track, station: Station) -> Car? {
  proved require @footing == :rail(curve)
  claim if result is some(after) {
    is_step_onward(self, after) and follows_rails(self, after, track)
  }

  claim if result is some(after) and @keeps_to(track) { after.keeps_to(track) }
  claim if @keeps_to(track) and can_go(self, @heading, track, station) { result is not none }
  claim if result is some(after) and @rail_toward(@heading, track) is not none {
    is_fair_roll(self, after, station)
  }

  claim if result is some(after) and @rail_toward(@heading, track) is none {
    @motion() > 0
      and flight_of(self) is some(flight)
      and is_fair_flight(self, after, flight)
      and lands_if_it_can(self, after, track)
  }

  ahead = @curve_ahead(curve, track) else return @take_off(curve, track)
  x = @x + @heading.sign()
  height = ahead.height_at(x)
  braking = if station.slows(self) { Int(station.brakes) } else { 0 }
  energy = @energy - wheel_friction - braking - @drag(height - @height)
  if energy < height { return none }
  Car { ..self, x, height, energy, footing: :rail(ahead) }
}

fn Car.curve_ahead(self, curve: Curve, track: Track) -> Curve? {
  end = curve.rail.end(@heading)
  if @x != end.column * column_width { return curve }
  Curve(track, try track.way_on(end, @heading))
}

pub fn Car.drag(self, rise: Rise) -> Int {
  claim 1 <= result <= most_drag(@motion(), rise)
  claim result <= 1 + @motion()

  distance = (fine * fine + rise * rise).isqrt()
  prove distance <= fine + rise.abs()
  1 + @motion() * distance / (drag_divisor * fine)
}

fn Car.take_off(self, curve: Curve, track: Track) -> Car? {
  if @motion() == 0 { return none }
  rise = @height - curve.height_at(@x - @heading.sign())
  @fly(Flight(rise, @motion()), track)
}

fn Car.fly(self, flight: Flight, track: Track) -> Car? {
  claim if result is some(after) { is_step_onward(self, after) and after.keeps_to(track) }
  claim if result?.rail() is some(rail) { rail.spans(@x) }
  claim if result is some(after) { is_fair_flight(self, after, flight) }
  claim if result is some(after) { lands_if_it_can(self, after, track) }
  claim if @height > 0 { result is not none }

  energy = @energy - @drag(flight.rise())
  if energy < 0 { return none }
  height = (@height + flight.rise()).clamp(0, energy)
  footing: Footing = if height == 0 { :ground } else { :air(flight.next()) }
  flown = Car { ..self, x: @x + @heading.sign(), height, energy, footing }
  curve = rail_struck(self, flown, track) else return flown
  flown.land(curve, flight)
}

// The highest rail that a flying car comes down through in one step.
fn rail_struck(before: Car, after: Car, track: Track) -> Curve? {
  proved require (after.x - before.x).abs() == 1

  claim is_highest_struck(result, before, after, track, track.rails)

  column = min(before.x, after.x).floor_div(column_width)
  var highest: Curve? = none
  for at, rail in track.rails {
    invariant is_highest_struck(highest, before, after, track, track.rails[..at])

    if rail.column != column { continue }
    curve = Curve(track, rail)
    height = curve.height_at(after.x)
    if curve.height_at(before.x) > before.height or after.height > height { continue }
    if highest is some(best) and best.height_at(after.x) >= height { continue }
    highest = curve
  }

  highest
}

spec fn is_highest_struck(
  found: Curve?,
  before: Car,
  after: Car,
  track: Track,
  among: [Rail],
) -> Bool {
  curve =
    found else return (every rail in among { not drops_through(before, after, Curve(track, rail)) })
  track.rails.has(curve.rail)
    and curve == Curve(track, curve.rail)
    and starts_over(before, after, curve)
    and after.height <= curve.height_at(after.x)
    and (every rail in among {
      other = Curve(track, rail)
      if drops_through(before, after, other) {
        other.height_at(after.x) <= curve.height_at(after.x)
      }
    })
}

fn Car.land(self, curve: Curve, flight: Flight) -> Car {
  height = curve.height_at(@x)
  if height > @energy { return self }
  rise = height - curve.height_at(@x - @heading.sign())
  energy = height + flight.motion_along(rise, @energy - height)
  Car { ..self, height, energy, footing: :rail(curve) }
}
