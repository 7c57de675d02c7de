// A whole ride is worked out as the car is let go, and the page then plays it back.
import ./car { Car, follows_rails, is_lawful_step }
import ./curve { Curve, fine }
import ./field { Joint }
import ./scene { Scene, Sighting, is_true_record, sightings }
import ./tale { Tale }
import ./track { Track }

pub type Ending = in_station | stranded | fell

// `trail` has the car at each step, from the top of the ramp to where it stopped.
pub type Ride {
  pub readonly trail: List<Car>,
  pub readonly seen: List<Sighting>,
  pub readonly ending: Ending,
  pub readonly is_won: Bool,
}
  claim @trail.size > 0
  claim if @is_won { @ending == :in_station }
  claim (@ending == :fell) == (@trail[@trail.size - 1].footing is :ground)
  claim @trail[@trail.size - 1].footing is not :air(_)
  claim every car in @trail { (car.heading == :left) == (car.turns % 2 == 1) }
  claim every sighting in @seen {
    0 <= sighting.step < @trail.size and sighting.turns == @trail[sighting.step].turns
  }

pub fn Ride.new(tale: Tale, track: Track) -> Ride {
  claim never panics
  claim terminates

  // The car never climbs above its starting height, and every step takes energy away.
  claim result.trail[0].height == tale.start * fine and result.trail[0].motion() == 0
  claim every car in result.trail { car.height <= tale.start * fine }
  claim every i in 1..result.trail.size { is_lawful_step(result.trail[i - 1], result.trail[i]) }

  // The car sets off down the ramp, and all that's claimed of `Car.next` holds at each step.
  claim result.trail[0].is_at(tale.ramp().end(:left)) and result.trail[0].rail() == tale.ramp()
  claim result.trail[0].heading == :right and result.trail[0].turns == 0
  claim every i in 1..result.trail.size {
    result.trail[i - 1].next(track, tale.station) == result.trail[i]
  }

  // It keeps to the drawing.
  claim if track.rails.has(tale.ramp()) {
    every car in result.trail { car.keeps_to(track) }
  }

  claim every i in 1..result.trail.size {
    follows_rails(result.trail[i - 1], result.trail[i], track)
  }

  // Whenever it rolls through a fork, it takes the branch that has the arrow.
  claim every i in 2..result.trail.size {
    every fork in track.forks() {
      (before, after) = (result.trail[i - 1], result.trail[i])
      if before.is_at(fork.start())
          and before.heading == fork.heading
          and after.heading == fork.heading {
        after.rail() == fork.rail
      }
    }
  }

  // The ride goes on until the car has stopped for good, and records just what it passed.
  claim result.last_car().next(track, tale.station) is none
  claim is_true_record(result.seen, result.trail, tale.hoops)

  // The station is any rail between the platform's ends that's within 12 units of its height.
  spec along_platform = result.last_car().x - tale.station.column * 40
  spec above_platform = result.last_car().height - tale.station.height * 1000
  spec is_in_station = result.last_car().footing is :rail(_)
    and 0 <= along_platform <= 160
    and -12_000 <= above_platform <= 12_000
  claim (result.ending == :in_station) == is_in_station
  claim result.is_won == (result.scenes() == tale.scenes() and is_in_station)

  trail = run(tale, track)
  seen = sightings(trail, tale.hoops)
  ending = ending_of(trail[trail.size - 1], tale)
  is_won = ending == :in_station and seen.map(sighting => sighting.scene) == tale.scenes()
  Ride { trail, seen, ending, is_won }
}

pub fn Ride.last_car(self) -> Car { @trail[@trail.size - 1] }

pub fn Ride.scenes(self) -> List<Scene> { @seen.map(sighting => sighting.scene) }

fn run(tale: Tale, track: Track) -> List<Car> {
  claim terminates
  claim result.size > 0 and result[result.size - 1].next(track, tale.station) is none
  claim result[0] == Car(Curve(track, tale.ramp()))
  claim every i in 1..result.size { result[i - 1].next(track, tale.station) == result[i] }
  claim if track.rails.has(tale.ramp()) {
    every car in result { car.keeps_to(track) }
  }

  claim every car in result { (car.heading == :left) == (car.turns % 2 == 1) }
  claim every car in result { car.energy <= tale.start * fine }
  claim every i in 1..result.size { is_lawful_step(result[i - 1], result[i]) }

  var car = Car(Curve(track, tale.ramp()))
  var trail: List<Car> = [car]
  loop {
    decreases car.energy
    invariant trail.size > 0 and identical(trail[trail.size - 1], car)

    car = car.next(track, tale.station) else return trail
    trail.push(car)
  }
}

fn ending_of(car: Car, tale: Tale) -> Ending {
  if tale.station.holds(car) { return :in_station }
  if car.footing is :rail(_) { :stranded } else { :fell }
}

// The car as it left the picture, if it did. There are no rails out there to bring it back.
pub fn Ride.departure(self) -> Car? {
  claim never panics

  try @trail.first_where(car => car.x < 0 or car.x > field.width)
}

// The car at each place where it ran out of speed and turned back.
pub fn Ride.stalls(self) -> List<Car> {
  claim never panics

  var stalls = List<Car>()
  for i in 1..@trail.size {
    if @trail[i].turns > @trail[i - 1].turns { stalls.push(@trail[i - 1]) }
  }

  stalls
}

// Whether the car stalled just short of a fork that would have taken it back another way.
pub fn Ride.fell_short_of_fork(self, track: Track) -> Bool {
  claim never panics

  // A car that stalls right on a fork's joint goes back the way it came.
  stalls = @stalls()
  forks = track.forks().filter(fork => {
    not @trail.any(car => car.point() == fork.start().point() and not stalls.has(car))
  })

  stalls.any(
    car => forks.any(
      fork => fork.heading != car.heading and is_just_ahead(fork.start(), car, track)
    )
  )
}

fn is_just_ahead(joint: Joint, car: Car, track: Track) -> Bool {
  :rail(curve) = car.footing else return false
  next = curve.rail.end(car.heading)
  next == joint or track.way_on(next, car.heading)?.end(car.heading) == joint
}
