// What an accepted show promises, in terms of the flights' formulas. Only claims use this.
import ./area { Area }
import ./area_rules { is_permitted }
import ./flight { Flight }
import ./formula {
  Place, Wait, comes_to_rest, duration, fading_time, place_at, place_of, shade_at, shade_of,
  stops_fading,
}
import ./show { Limits, Spot }
import ./space { dark, ticks_per_second }

pub spec fn gap_squared(a: Place, b: Place) -> Int {
  (a.x - b.x) * (a.x - b.x) + (a.y - b.y) * (a.y - b.y) + (a.z - b.z) * (a.z - b.z)
}

pub spec fn are_apart(a: Place, b: Place, separation: Int) -> Bool {
  opaque
  gap_squared(a, b) >= separation * separation
}

pub spec fn is_slow_enough(from: Place, to: Place, limits: Limits) -> Bool {
  gap_squared(from, to) * ticks_per_second * ticks_per_second <= limits.speed * limits.speed
    and (to.z - from.z) * ticks_per_second <= limits.climb
    and (from.z - to.z) * ticks_per_second <= limits.descent
}

// Whether a drone may go from one place to the other in a tick.
pub spec fn can_step(from: Place, to: Place, limits: Limits) -> Bool {
  opaque
  is_slow_enough(from, to, limits) and to.z >= 0
}

spec fn keeps_separation(flights: [Flight], separation: Int, tick: Int) -> Bool {
  every second in 0..flights.size {
    every first in 0..second {
      are_apart(place_at(flights[first], tick), place_at(flights[second], tick), separation)
    }
  }
}

pub spec fn keeps_speed(flights: [Flight], limits: Limits, tick: Int) -> Bool {
  every flight in flights {
    can_step(place_at(flight, tick - 1), place_at(flight, tick), limits)
  }
}

pub spec fn is_safe_on(flights: [Flight], limits: Limits, tick: Int) -> Bool {
  opaque
  keeps_separation(flights, limits.separation, tick) and keeps_speed(flights, limits, tick)
}

// The rules hold on every tick, even after the show has ended.
pub spec fn is_safe(flights: [Flight], limits: Limits) -> Bool {
  opaque
  every wait: Wait { is_safe_on(flights, limits, wait.ticks) }
}

// Nothing moves after the last tick, so there's no need to look further.
pub proof fn stays_safe(flights: [Flight], limits: Limits, end: Size) {
  require every flight in flights { duration(flight.segments) <= end }
  require every tick in 0..=end { is_safe_on(flights, limits, tick) }
  claim is_safe(flights, limits)

  prove every wait: Wait { is_safe_on(flights, limits, wait.ticks) } by {
    if wait.ticks > end {
      prove every flight in flights {
        place_at(flight, wait.ticks) == place_at(flight, end)
          and place_at(flight, wait.ticks - 1) == place_at(flight, end)
      } by {
        comes_to_rest(place_of(flight.start), flight.segments, end, wait.ticks)
        comes_to_rest(place_of(flight.start), flight.segments, end, wait.ticks - 1)
      }
    }
  }
}

pub spec fn keeps_area(flights: [Flight], area: Area, pads: [Spot], tick: Int) -> Bool {
  opaque
  every flight in flights { is_permitted(place_at(flight, tick), area, pads) }
}

// No drone leaves the area on any tick, even after the show has ended.
pub spec fn never_leave(flights: [Flight], area: Area, pads: [Spot]) -> Bool {
  opaque
  every wait: Wait { keeps_area(flights, area, pads, wait.ticks) }
}

pub proof fn stay_in_area(flights: [Flight], area: Area, pads: [Spot], end: Size) {
  require every flight in flights { duration(flight.segments) <= end }
  require every tick in 0..=end { keeps_area(flights, area, pads, tick) }
  claim never_leave(flights, area, pads)

  prove every wait: Wait { keeps_area(flights, area, pads, wait.ticks) } by {
    if wait.ticks > end {
      prove every flight in flights { place_at(flight, wait.ticks) == place_at(flight, end) } by {
        comes_to_rest(place_of(flight.start), flight.segments, end, wait.ticks)
      }
    }
  }
}

pub spec fn is_at(flight: Flight, spot: Spot, tick: Int) -> Bool {
  place_at(flight, tick) == place_of(spot.at)
}

// Every point has a drone in its color, and every drone that isn't on a point is dark.
pub spec fn shows(flights: [Flight], spots: [Spot], tick: Int) -> Bool {
  opaque
  (every spot in spots { is_filled(flights, spot, tick) })
    and every flight in flights { is_dark(flight, tick) or is_on_any(flight, spots, tick) }
}

pub spec fn is_filled(flights: [Flight], spot: Spot, tick: Int) -> Bool {
  any flight in flights {
    is_at(flight, spot, tick) and shade_at(flight, tick) == shade_of(spot.color)
  }
}

pub spec fn is_dark(flight: Flight, tick: Int) -> Bool { shade_at(flight, tick) == shade_of(dark) }

pub spec fn is_on_any(flight: Flight, spots: [Spot], tick: Int) -> Bool {
  any spot in spots { is_at(flight, spot, tick) }
}

// A drone that has no light to show at either end of a transition.
spec fn is_spare(flight: Flight, departure: Int, arrival: Int) -> Bool {
  is_dark(flight, departure) and is_dark(flight, arrival)
}

pub spec fn spares_stay_dark(flights: [Flight], departure: Int, arrival: Int) -> Bool {
  opaque
  every tick in departure..=arrival {
    every flight in flights {
      if is_spare(flight, departure, arrival) { is_dark(flight, tick) }
    }
  }
}

pub spec fn is_lit_spare(
  flights: [Flight],
  drone: Int,
  departure: Int,
  arrival: Int,
  tick: Int,
) -> Bool {
  flight = flights.get(drone) else return false
  departure < tick < arrival and is_spare(flight, departure, arrival) and not is_dark(flight, tick)
}

// No point can have two drones.
pub proof fn no_place_is_shared(
  flights: [Flight],
  limits: Limits,
  wait: Wait,
  first: Size,
  second: Size,
) {
  require is_safe(flights, limits), first < second < flights.size
  claim place_at(flights[first], wait.ticks) != place_at(flights[second], wait.ticks)
}

// Every drone is dark, and on one of the pads.
pub spec fn are_parked(flights: [Flight], pads: [Spot], tick: Int) -> Bool {
  opaque
  every flight in flights { is_dark(flight, tick) and is_on_any(flight, pads, tick) }
}

// There are as many pads as drones, so once each pad has a dark drone, there's none left over.
pub proof fn full_pads_hold_all(flights: [Flight], pads: [Spot], tick: Int) {
  require shows(flights, pads, tick), pads.size == flights.size
  require pads.all_distinct(pad => pad.at), every pad in pads { pad.color == dark }
  claim are_parked(flights, pads, tick)

  seen = flights.map(flight => (place_at(flight, tick), shade_at(flight, tick)))
  pigeonhole(pads, pad => (place_of(pad.at), shade_of(dark)), seen)
}

pub spec fn are_parked_for_good(flights: [Flight], pads: [Spot], end: Int) -> Bool {
  opaque
  every wait: Wait { are_parked(flights, pads, end + wait.ticks) }
}

pub proof fn stay_parked(flights: [Flight], pads: [Spot], end: Size) {
  require every flight in flights {
    duration(flight.segments) <= end and fading_time(flight.fades) <= end
  }

  require are_parked(flights, pads, end)
  claim are_parked_for_good(flights, pads, end)

  prove every wait: Wait { are_parked(flights, pads, end + wait.ticks) } by {
    prove every flight in flights {
      place_at(flight, end + wait.ticks) == place_at(flight, end)
        and shade_at(flight, end + wait.ticks) == shade_at(flight, end)
    } by {
      comes_to_rest(place_of(flight.start), flight.segments, end, end + wait.ticks)
      stops_fading(dark, flight.fades, end, end + wait.ticks)
    }
  }
}
