import random
import ./area { Breach }
import ./findings { Finding }
import ./helpers { usual_limits }
import ./proximity { NearMiss }
import ./schedule { Performance }
import ./show { Spot }
import ./space { dark }

test "each fault is worded with the drones' numbers" {
  limits = Limits { separation: 1500, speed: 8000, climb: 4000, descent: 3000 }
  expect describe(:near_miss(NearMiss { first: 0, second: 6, distance_squared: 2_249_999 }), limits)
    == "drones 1 and 7 are 1.499 m apart, and need 1.500"
  expect describe(:speeding(0, Vector(250, 1, 0)), limits)
    == "drone 1 flies at 8.001 m/s, and the limit is 8.000"
  expect describe(:speeding(0, Vector(0, 0, 126)), limits)
    == "drone 1 climbs at 4.032 m/s, and the limit is 4.000"
  expect describe(:speeding(0, Vector(0, 0, -100)), limits)
    == "drone 1 descends at 3.200 m/s, and the limit is 3.000"
  expect describe(:underground(2, 5), limits) == "drone 3 is 0.005 m below the ground"
  expect describe(:unfilled(Spot { at: Point(1, 0, 2000), color: dark }), limits)
    == "there's no drone at 0.001 0.000 2.000 that shows #000000"
  expect describe(:stray_light(3), limits) == "drone 4 is lit, but isn't in the picture"
  expect describe(:out_of_area(3, Breach { boundary: :fence, amount: 3104 }), limits)
    == "drone 4 is 3.104 m outside the fence"
  expect describe(:out_of_area(2, Breach { boundary: :ceiling, amount: 750 }), limits)
    == "drone 3 is 0.750 m above the ceiling"
  expect describe(:out_of_area(0, Breach { boundary: :floor, amount: 2499 }), limits)
    == "drone 1 is 2.499 m below the floor, away from the pads"
}

test "a speed fault is worded by the limit that it's furthest over" (seed: u32) {
  var rng = random.new(seed)
  (speed, climb, descent) = (rng.between(100, 9000), rng.between(100, 9000), rng.between(100, 9000))
  step = Vector(rng.between(300, 600), 0, rng.between(-600, 600))
  text = describe(:speeding(0, step), Limits { separation: 1000, speed, climb, descent })
  numbers = text.replace(".", "").words().filter_map(word => word.to_int())
  [_, actual, limit] = numbers else panic("it has a drone, a speed and a limit")

  // Slowed down by that ratio, the drone would keep all three limits.
  expect step.length_squared() * (32 * limit).pow(2) <= (speed * actual).pow(2)
  expect -descent * actual <= step.z * 32 * limit <= climb * actual
}

test "an area that leaves no time to promise is blamed" {
  expect advice_line(:too_tight) == "the area may be too tight"
}

test "each unsolved transition has all its faults, and advice that a show can follow" {
  scenes = [
    Scene { name: "sun", departure: 0, arrival: 64, end: 96, spots: [] },
    Scene { name: "moon", departure: 96, arrival: 192, end: 192, spots: [] },
    Scene { name: "landing", departure: 192, arrival: 320, end: 320, spots: [] },
  ]

  findings = [
    Finding { scene: 0, tick: 8, fault: :underground(1, 20) },
    Finding { scene: 2, tick: 200, fault: :underground(0, 30) },
    Finding { scene: 0, tick: 80, fault: :stray_light(0) },
  ]

  show = Show { drones: 2, limits: usual_limits, audience: none, pictures: [] }
  verdict = Verdict { performance: Performance { flights: [], pads: [], scenes }, findings }
  summaries = [Advice.enough(600), :enough(5), :may_need(601)].map(advice => Summary {
    delayed: 0,
    detoured: 0,
    swells: false,
    advice,
  })

  expect write(show, [], verdict, summaries) == """
    1. launch -> sun: UNSOLVED, flies 2 s from 0 s
       at tick 8 (0.25 s), drone 2 is 0.020 m below the ground
       at tick 80 (2.5 s), drone 1 is lit, but isn't in the picture
       fly 600 would be enough
    2. sun -> moon: ok, flies 3 s from 3 s
    3. moon -> landing: UNSOLVED, flies 4 s from 6 s
       at tick 200 (6.25 s), drone 1 is 0.030 m below the ground
       it may need 601 s, and a transition can take at most 600 s
    rejected: 2 of 3 transitions unsolved

    """
}
