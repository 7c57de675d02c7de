import ./curve { Curve }
import ./track { Rail, Track }

test "a hoop is a circle, and its rim counts as inside" {
  car = Car(Curve(Track {}, Rail { column: 5, left: 300, right: 300 }))
  side = each(-1, 1)
  expect Hoop { scene: :frog, x: 200 + side * 24, height: 300 + side * 32 }.surrounds(car)
  expect not Hoop { scene: :frog, x: 200 + side * 25, height: 300 + side * 32 }.surrounds(car)
}

test "a tale can't have hoops that touch, or two of one scene" {
  (scene, height, is_allowed) =
    each((Scene.kiss, 365, true), (Scene.kiss, 364, false), (Scene.frog, 500, false))
  hoops: List<Hoop> = [Hoop { scene: :frog, x: 200, height: 300 }, Hoop { scene, x: 248, height }]
  expect (Hoops.of(hoops) is not none) == is_allowed
}
