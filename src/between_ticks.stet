// The audit looks only at ticks. This proves that no collision can hide between two of them, if
// drones go straight from one tick's place to the next.
import ./flight { Flight }
import ./formula { Place, Wait, place_at }
import ./rules { are_apart, can_step, gap_squared, is_safe, is_safe_on }
import ./show { Limits }

// Where a drone is part / whole of the way through a tick, with each coordinate times `whole`.
spec fn partway(from: Place, to: Place, part: Int, whole: Int) -> Place {
  Place {
    x: (whole - part) * from.x + part * to.x,
    y: (whole - part) * from.y + part * to.y,
    z: (whole - part) * from.z + part * to.z,
  }
}

// Any moment of a show, or after it, which is part / whole of the way from one tick to the next.
spec data Instant { tick: Int, part: Int, whole: Int } where tick >= 0 and 0 <= part <= whole

spec fn scaled_place(flight: Flight, instant: Instant) -> Place {
  Instant { tick, part, whole } = instant
  partway(place_at(flight, tick), place_at(flight, tick + 1), part, whole)
}

spec fn have_room(a: Flight, b: Flight, separation: Int, instant: Instant) -> Bool {
  opaque
  4 * gap_squared(scaled_place(a, instant), scaled_place(b, instant))
    >= 3 * separation * separation * instant.whole * instant.whole
}

// Every two drones keep √3 / 2 of the separation, at every instant.
pub spec fn never_collide(flights: [Flight], separation: Int) -> Bool {
  opaque
  every instant: Instant {
    every second in 0..flights.size {
      every first in 0..second {
        have_room(flights[first], flights[second], separation, instant)
      }
    }
  }
}

pub proof fn safe_flights_never_collide(flights: [Flight], limits: Limits) {
  require is_safe(flights, limits), limits.rules_out_slipping_through()
  claim never_collide(flights, limits.separation)

  prove every instant: Instant {
    every second in 0..flights.size {
      every first in 0..second {
        have_room(flights[first], flights[second], limits.separation, instant)
      }
    }
  } by {
    pair_has_room(flights, limits, first, second, instant)
  }
}

proof fn pair_has_room(
  flights: [Flight],
  limits: Limits,
  first: Int,
  second: Int,
  instant: Instant,
) {
  require is_safe(flights, limits), limits.rules_out_slipping_through()
  require 0 <= first < second < flights.size
  claim have_room(flights[first], flights[second], limits.separation, instant)

  now = Wait { ticks: instant.tick }
  next = Wait { ticks: instant.tick + 1 }
  stay_apart(
    place_at(flights[first], now.ticks),
    place_at(flights[first], next.ticks),
    place_at(flights[second], now.ticks),
    place_at(flights[second], next.ticks),
    limits,
    instant.part,
    instant.whole,
  )
}

spec fn offset(a: Place, b: Place) -> Place { Place { x: a.x - b.x, y: a.y - b.y, z: a.z - b.z } }

// As one drone goes from a0 to a1 and another from b0 to b1, they keep √3 / 2 of the separation.
proof fn stay_apart(
  a0: Place,
  a1: Place,
  b0: Place,
  b1: Place,
  limits: Limits,
  part: Int,
  whole: Int,
) {
  require limits.rules_out_slipping_through(), 0 <= part <= whole
  require are_apart(a0, b0, limits.separation), are_apart(a1, b1, limits.separation)
  require can_step(a0, a1, limits), can_step(b0, b1, limits)
  claim 4 * gap_squared(partway(a0, a1, part, whole), partway(b0, b1, part, whole))
    >= 3 * limits.separation * limits.separation * whole * whole

  needed = limits.separation * limits.separation
  closing = gap_squared(offset(a0, b0), offset(a1, b1))
  rest = whole - part

  // Each drone moves at most half the separation.
  prove limits.speed * limits.speed <= 256 * needed
  prove 4 * gap_squared(a0, a1) <= needed and 4 * gap_squared(b0, b1) <= needed
  prove closing + gap_squared(offset(a0, b1), offset(a1, b0))
    == 2 * gap_squared(a0, a1) + 2 * gap_squared(b0, b1)

  // So the offset between them changes by at most the separation.
  prove closing <= needed

  // This is Stewart's theorem.
  prove gap_squared(partway(a0, a1, part, whole), partway(b0, b1, part, whole))
    == whole * rest * gap_squared(a0, b0)
      + whole * part * gap_squared(a1, b1)
      - part * rest * closing
  weigh(gap_squared(a0, b0), gap_squared(a1, b1), closing, needed, part, whole)
}

proof fn weigh(before: Int, after: Int, closing: Int, needed: Int, part: Int, whole: Int) {
  require before >= needed, after >= needed, closing <= needed, needed >= 0, 0 <= part <= whole
  claim 4
      * (whole * (whole - part) * before + whole * part * after - part * (whole - part) * closing)
    >= 3 * needed * whole * whole

  prove whole * (whole - part) * before >= whole * (whole - part) * needed
  prove whole * part * after >= whole * part * needed
  prove part * (whole - part) * closing <= part * (whole - part) * needed
}
