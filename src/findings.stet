// What an audit can find wrong. Drones are given by their indexes, which start at 0.
import ./area { Area, Breach }
import ./area_rules { is_beyond, is_over_pad, keeps }
import ./flight { Flight }
import ./formula { place_at }
import ./pace { Pace }
import ./proximity { NearMiss }
import ./rules {
  are_apart, gap_squared, is_dark, is_filled, is_lit_spare, is_on_any, is_slow_enough,
}
import ./schedule { Performance }
import ./show { Limits, Spot }
import ./space { Vector }

pub type Fault =
  | near_miss(NearMiss)
  | speeding(drone: Size, step: Vector)  // It broke one of the speed limits in this one tick.
  | underground(drone: Size, depth: Int)
  | unfilled(Spot)
  | stray_light(drone: Size)
  | out_of_area(drone: Size, Breach)

fn Fault.kind(self) -> Int {
  match self {
    :near_miss(_) => 0
    :speeding(_, _) => 1
    :underground(_, _) => 2
    :unfilled(_) => 3
    :stray_light(_) => 4
    :out_of_area(_, breach) => 5 + Int(breach.boundary)
  }
}

// Returns a number that's larger for a worse fault of the same kind.
fn Fault.severity(self, limits: Limits) -> i128 {
  match self {
    :near_miss(miss) => -miss.distance_squared
    :speeding(_, step) => Pace.worst(step, limits).strain()
    :underground(_, depth) => depth
    :out_of_area(_, breach) => breach.amount
    :unfilled(_) | :stray_light(_) => 0
  }
}

pub data Finding { scene: Size, tick: Size, fault: Fault }

// The finding's tick is in its scene, and on that tick the flights do just what it says.
pub spec fn Finding.is_real(self, performance: Performance, limits: Limits) -> Bool {
  opaque
  Performance { flights, pads, scenes } = performance
  scene = scenes.get(@scene) else return false
  scene.spans(@tick)
    and (@fault.is_in_motion(flights, limits, @tick)
      or @fault.is_trespass(flights, limits.area, pads, @tick)
      or (@tick >= scene.arrival and @fault.is_in_picture(flights, scene.spots, @tick))
      or (@tick == 0 and @fault.is_in_picture(flights, pads, @tick))
      or (@fault is :stray_light(drone)
        and is_lit_spare(flights, drone, scene.departure, scene.arrival, @tick)))
}

// These drones break a limit on this tick, by exactly this much.
pub spec fn Fault.is_in_motion(self, flights: [Flight], limits: Limits, tick: Int) -> Bool {
  opaque
  match self {
    :near_miss(miss) => {
      if not miss.first < miss.second < flights.size { return false }
      (a, b) = (place_at(flights[miss.first], tick), place_at(flights[miss.second], tick))
      not are_apart(a, b, limits.separation) and miss.distance_squared == gap_squared(a, b)
    }
    :speeding(drone, step) => {
      flight = flights.get(drone) else return false
      (from, to) = (place_at(flight, tick - 1), place_at(flight, tick))
      not is_slow_enough(from, to, limits)
        and step.x == to.x - from.x
        and step.y == to.y - from.y
        and step.z == to.z - from.z
    }
    :underground(drone, depth) =>
      drone < flights.size and depth > 0 and place_at(flights[drone], tick).z == -depth
    :unfilled(_) | :stray_light(_) | :out_of_area(_, _) => false
  }
}

// This drone is where the area doesn't let it be on this tick, by exactly this much.
pub spec fn Fault.is_trespass(
  self,
  flights: [Flight],
  area: Area,
  pads: [Spot],
  tick: Int,
) -> Bool {
  opaque
  :out_of_area(drone, breach) = self else return false
  flight = flights.get(drone) else return false
  place = place_at(flight, tick)
  not keeps(place, area, breach.boundary)
    and is_beyond(place, area, breach)
    and not (breach.boundary == :floor and is_over_pad(place, pads))
}

// This point or this drone spoils the picture on this tick.
pub spec fn Fault.is_in_picture(self, flights: [Flight], spots: [Spot], tick: Int) -> Bool {
  opaque
  match self {
    :unfilled(spot) => spots.has(spot) and not is_filled(flights, spot, tick)
    :stray_light(drone) => {
      flight = flights.get(drone) else return false
      not is_dark(flight, tick) and not is_on_any(flight, spots, tick)
    }
    :near_miss(_) | :speeding(_, _) | :underground(_, _) | :out_of_area(_, _) => false
  }
}

pub spec fn blame(findings: [Finding], scene: Int) -> Bool {
  opaque
  any finding in findings { finding.scene == scene }
}

// Keeps the worst fault of each kind in each scene, or the earliest of the worst.
pub fn note(edit findings: List<Finding>, finding: Finding, limits: Limits) {
  claim every scene: Int {
    blame(findings, scene) == (scene == finding.scene or blame(old findings, scene))
  }

  claim every kept in findings { kept == finding or (old findings).has(kept) }

  (kind, severity) = (finding.fault.kind(), finding.fault.severity(limits))
  same = findings.find_last_where(kept => kept.scene == finding.scene and kept.fault.kind() == kind)
  if same is some(index) {
    if severity > findings[index].fault.severity(limits) { findings[index] = finding }
  } else {
    findings.push(finding)
  }
}

pub fn note_all(
  edit findings: List<Finding>,
  scene: Size,
  tick: Size,
  faults: [Fault],
  limits: Limits,
) {
  claim every other: Int {
    blame(findings, other)
      == ((other == scene and not faults.is_empty()) or blame(old findings, other))
  }

  claim every kept in findings {
    (kept.scene == scene and kept.tick == tick and faults.has(kept.fault))
      or (old findings).has(kept)
  }

  for fault in faults { note(edit findings, Finding { scene, tick, fault }, limits) }
}
