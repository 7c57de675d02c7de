import ./track { line }

const far_station = Station { column: 26, height: 20 }

fn run(rails: List<Rail>, station: Station = far_station) -> List<Car> {
  track = Track { rails }
  var cars: List<Car> = [Car(Curve(track, rails[0]))]
  while cars[cars.size - 1].next(track, station) is some(car) { cars.push(car) }

  cars
}

fn end_of(cars: [Car]) -> Car { cars[cars.size - 1] }

expect run(line(0, [300, 300, 300])).size == 1

test "a car stalls short of its own height, rolls back, and settles in the dip" {
  cars = run(line(0, [300, 200, 100, 200, 300]))
  stall = cars.first_where(car => car.turns == 1) else panic("it never turned")
  expect 270_000 < stall.height < 292_000 and stall.heading == :left
  expect 78 <= end_of(cars).x <= 82
}

test "a car runs straight through a fork going out, and takes it coming back" {
  cars = run(line(0, [400, 300, 200, 200, 300, 420]) + line(1, [100, 140, 200]))
  expect cars.filter(car => car.x == 80).map(car => Int(car.height)) == [200_000, 140_000]
}

test "a car that leaves a level end flies as far as a parabola would take it" {
  // With about 92 units of motion and 200 to fall, it covers 2 * sqrt(92 * 200), which is 271.
  car = end_of(run(line(0, [300, 200, 200])))
  expect car.footing == :ground and 265 <= car.x - 80 <= 277
}

test "a car can jump a gap, and the landing costs it speed" {
  cars = run(line(0, [300, 200, 200]) + line(4, [150, 150, 150, 150, 400]))
  at = cars.find_where(car => car.x > 80 and car.footing is :rail(_)) else panic("it never landed")
  expect cars[at].height == 150_000
  expect 40_000 < cars[at - 1].energy - cars[at].energy < 55_000
}

test "a car that comes down on two rails at once takes the higher" {
  (height, landed_on) = each((151, 151), (149, 150))
  jump = line(0, [300, 200, 200]) + line(4, [150, 150, 150, 150])
  cars = run(jump + line(4, [height; 4]))
  landing = cars.first_where(car => car.x > 80 and car.footing is :rail(_))
  expect landing?.height == landed_on * 1000
}

test "the brakes hold a slow car, and a fast one overshoots" {
  station = Station { column: 1, height: 40 }
  expect station.slows(end_of(run(line(0, [200, 40, 40, 40, 40, 40]), station: station)))
  expect end_of(run(line(0, [560, 40, 40, 40, 40, 40]), station: station)).footing == :ground
}
