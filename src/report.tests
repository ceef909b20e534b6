import ./proximity { NearMiss }
import ./show { Spot }
import ./space { dark }

test "each fault is worded with the drones' numbers" {
  limits = Limits { separation: 1500, speed: 8000, climb: 4000, descent: 3000 }
  expect describe(:near_miss(NearMiss { first: 0, second: 6, distance_squared: 2_249_999 }), limits)
    == "drones 1 and 7 are 1.499 m apart, and need 1.500"
  expect describe(:speeding(0, Vector(250, 1, 0)), limits)
    == "drone 1 flies at 8.001 m/s, and the limit is 8.000"
  expect describe(:speeding(0, Vector(0, 0, 126)), limits)
    == "drone 1 climbs at 4.032 m/s, and the limit is 4.000"
  expect describe(:speeding(0, Vector(0, 0, -100)), limits)
    == "drone 1 descends at 3.200 m/s, and the limit is 3.000"
  expect describe(:underground(2, 5), limits) == "drone 3 is 0.005 m below the ground"
  expect describe(:unfilled(Spot { at: Point(1, 0, 2000), color: dark }), limits)
    == "there's no drone at 0.001 0.000 2.000 that shows #000000"
  expect describe(:stray_light(3), limits) == "drone 4 is lit, but isn't in the picture"
}
