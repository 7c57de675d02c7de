import ./helpers { sketches_of }
import ./ride { Ride }
import ./scene { hoop_radius }
import ./track { Track }

expect Set.of(tales.map(tale => tale.id)).size == tales.size
expect tales[0].scenes() == [:castle, :dragon, :wedding, :dragon, :home]

test "each tale's hint wins, by rolling back through a fork" {
  tale = tales[each(0..tales.size)]
  ride = Ride(tale, tale.hinted_track())
  expect (ride.scenes(), ride.ending) == (tale.scenes(), :in_station)
  expect ride.is_won and ride.last_car().turns > 0
  expect tale.hinted_track().forks().size == sketches_of(tale).size - 1
  expect ride.trail.all(car => car.footing is :rail(_))
}

test "each tale's gold can be won, but not by tracing its hint" {
  tale = tales[each(0..tales.size)]
  gold = tale.gold else panic("it has no gold figure")
  var track = tale.hinted_track()
  expect tale.rails_laid(track) > gold

  for rail in tale.hinted_track().rails.reversed() {
    if tale.is_fixed(rail) or tale.rails_laid(track) <= gold { break }
    shorter = Track { rails: track.rails.filter(other => other != rail) }
    if Ride(tale, shorter).is_won { track = shorter }
  }

  expect tale.rails_laid(track) <= gold
}

test "no two hoops touch, so there's never a tie for which came first" {
  hoops = tales[each(0..tales.size)].hoops
  for i, hoop in hoops {
    expect hoops[..i].all(other => other.center().distance_to(hoop.center()) > F64(2 * hoop_radius))
  }
}

test "no two hoops have the same scene, so another hoop is always another scene" {
  hoops = tales[each(0..tales.size)].hoops
  expect Set.of(hoops.map(hoop => hoop.scene)).size == hoops.size
}
