// What a step may cost the car, for the claims on `Car.next`. The figures are written out again
// here, so that a slip in the code's own can't change the rule too. They're in thousandths.
import ./car { Car, Station }
import ./curve { Curve }
import ./field { Heading }
import ./flight { Flight, Rise }
import ./track { Track }

// The air takes one part in 4,500 of the motion for each unit traveled, rounded up. A step is no
// longer than its unit across and its rise together.
pub spec fn most_drag(motion: Int, rise: Int) -> Int {
  1 + motion * (1000 + rise.abs()) / 4_500_000
}

spec fn wheels_and_brakes(car: Car, station: Station) -> Int {
  is_on_platform = car.height == station.height * 1000 and 0 <= car.x - station.column * 40 <= 160
  55 + (if is_on_platform { Int(station.brakes) } else { 0 })
}

// A car that turns sets off from rest.
spec fn energy_toward(car: Car, heading: Heading) -> Int {
  if heading == car.heading { car.energy } else { car.height }
}

// Whether a car on a rail has the energy for a step this way. Any speed will do at a loose end.
pub spec fn can_go(car: Car, heading: Heading, track: Track, station: Station) -> Bool {
  motion = energy_toward(car, heading) - car.height
  rail = car.rail_toward(heading, track) else return car.footing is :rail(_) and motion > 0
  rise = Curve(track, rail).height_at(car.x + heading.sign()) - car.height
  motion >= rise + wheels_and_brakes(car, station) + most_drag(motion, rise)
}

// A step along a rail pays for the wheels, any brakes and the air, and for nothing else.
pub spec fn is_fair_roll(before: Car, after: Car, station: Station) -> Bool {
  energy = energy_toward(before, after.heading)
  drag = energy - after.energy - wheels_and_brakes(before, station)
  0 < drag <= most_drag(energy - before.height, after.height - before.height)
}

// How far a car's rail rose in the unit behind it.
spec fn rail_rise(car: Car) -> Rise? {
  :rail(curve) = car.footing else return none
  behind = car.x - car.heading.sign()
  if curve.rail.spans(behind) { car.height - curve.height_at(behind) } else { none }
}

// A car leaves a loose end as steeply as it came along the last of the rail.
pub spec fn flight_of(car: Car) -> Flight? {
  if car.footing is :air(flight) { return flight }
  if car.motion() > 0 { Flight(try rail_rise(car), car.motion()) } else { none }
}

// A step through the air pays for the air, and for the bump if it lands on a rail.
pub spec fn is_fair_flight(before: Car, after: Car, flight: Flight) -> Bool {
  drag = before.drag(flight.rise())
  motion = before.energy - drag - after.height
  drag <= most_drag(before.motion(), flight.rise()) and motion >= 0 and match after.footing {
    :rail(_) =>
      rail_rise(after) is some(rise) and after.motion() == flight.motion_along(rise, motion)
    else => after.motion() == motion
  }
}
