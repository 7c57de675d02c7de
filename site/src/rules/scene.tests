import ./curve { Curve }
import ./track { Rail, Track }

test "a hoop is a circle, and its rim counts as inside" {
  car = Car(Curve(Track {}, Rail { column: 5, left: 300, right: 300 }))
  side = each(-1, 1)
  expect Hoop { scene: :frog, x: 200 + side * 24, height: 300 + side * 32 }.surrounds(car)
  expect not Hoop { scene: :frog, x: 200 + side * 25, height: 300 + side * 32 }.surrounds(car)
}
