// Decides whether a show is accepted. It sees only the show and the packed flight files, and trusts
// nothing that the planner says.
import ./area { Area, Boundary, Breach }
import ./between_ticks { never_collide, safe_flights_never_collide }
import ./findings { Fault, Finding, blame, note, note_all }
import ./fleet { Fleet }
import ./flight { Flight }
import ./formation { launch_pads }
import ./formula { place_at, place_of }
import ./proximity { Watch }
import ./rules {
  are_parked, are_parked_for_good, full_pads_hold_all, is_lit_spare, is_safe, is_safe_on,
  keeps_area, keeps_speed, never_leave, shows, spares_stay_dark, stay_in_area, stay_parked,
  stays_safe,
}
import ./schedule { Performance, Scene, are_in_order, are_unpacked, follow_show, scene_at }
import ./show { Limits, Show, Spot }
import ./space { Coordinate, Point, Vector, dark, ticks_per_second }

pub data Verdict { performance: Performance, findings: List<Finding> }

pub fn Verdict.is_accepted(self) -> Bool { @findings.is_empty() }

spec fn is_held(flights: [Flight], scene: Scene) -> Bool {
  every tick in scene.arrival..=scene.end { shows(flights, scene.spots, tick) }
}

// What "ok" in a report promises of a transition, and of the picture that it leads to.
spec fn keeps_rules(performance: Performance, scene: Scene, limits: Limits) -> Bool {
  is_flown_safely(performance.flights, scene, limits, scene.end)
    and is_flown_in_area(performance, scene, limits, scene.end)
    and looks_right(performance, scene)
}

spec fn is_flown_safely(flights: [Flight], scene: Scene, limits: Limits, until: Int) -> Bool {
  every tick in 0..=until {
    if scene.spans(tick) { is_safe_on(flights, limits, tick) }
  }
}

spec fn is_flown_in_area(
  performance: Performance,
  scene: Scene,
  limits: Limits,
  until: Int,
) -> Bool {
  every tick in 0..=until {
    if scene.spans(tick) {
      keeps_area(performance.flights, limits.area, performance.pads, tick)
    }
  }
}

spec fn is_lit_right(flights: [Flight], scene: Scene) -> Bool {
  spares_stay_dark(flights, scene.departure, scene.arrival) and is_held(flights, scene)
}

spec fn looks_right(performance: Performance, scene: Scene) -> Bool {
  is_lit_right(performance.flights, scene)
    and if scene.spans(0) { shows(performance.flights, performance.pads, 0) }
}

proof fn breaks_a_rule(finding: Finding, performance: Performance, limits: Limits) {
  require finding.is_real(performance, limits)
  claim finding.scene < performance.scenes.size
    and not keeps_rules(performance, performance.scenes[finding.scene], limits)
}

spec fn starts_and_ends_parked(performance: Performance) -> Bool {
  not performance.scenes.is_empty()
    and are_parked(performance.flights, performance.pads, 0)
    and are_parked_for_good(performance.flights, performance.pads, performance.last_tick())
}

pub fn audit(show: Show, files: [List<u8>]) -> Verdict {
  require files.size == show.drones
  claim if succeeds { are_unpacked(result.performance.flights, files) }
  claim if succeeds {
    result.performance.pads == launch_pads(show.drones, show.limits.separation)
  }

  claim if succeeds {
    follow_show(result.performance.scenes, show, result.performance.pads)
  }

  // A scene has a finding if and only if it breaks a rule, whatever the other scenes do.
  claim if succeeds {
    every index, scene in result.performance.scenes {
      blame(result.findings, index) != keeps_rules(result.performance, scene, show.limits)
    }
  }

  claim if succeeds {
    every finding in result.findings { finding.is_real(result.performance, show.limits) }
  }

  claim if succeeds and result.is_accepted() { is_safe(result.performance.flights, show.limits) }
  claim if succeeds and result.is_accepted() {
    never_leave(result.performance.flights, show.limits.area, result.performance.pads)
  }

  claim if succeeds and result.is_accepted() {
    every scene in result.performance.scenes { looks_right(result.performance, scene) }
  }

  claim if succeeds and result.is_accepted() { starts_and_ends_parked(result.performance) }
  claim if succeeds and result.is_accepted() and show.limits.rules_out_slipping_through() {
    never_collide(result.performance.flights, show.limits.separation)
  } by {
    safe_flights_never_collide(result.performance.flights, show.limits)
  }

  performance = schedule.load(show, files)
  findings = check_motion(performance, show.limits)
    + check_area(performance, show.limits)
    + check_pictures(performance, show.limits)
  prove if findings.is_empty() { is_safe(performance.flights, show.limits) } by {
    prove every tick in 0..=performance.last_tick() {
      is_safe_on(performance.flights, show.limits, tick)
    } by {
      prove keeps_rules(
        performance,
        performance.scenes[scene_at(performance.scenes, tick)],
        show.limits,
      )
    }

    stays_safe(performance.flights, show.limits, performance.last_tick())
  }

  prove if findings.is_empty() {
    never_leave(performance.flights, show.limits.area, performance.pads)
  } by {
    prove every tick in 0..=performance.last_tick() {
      keeps_area(performance.flights, show.limits.area, performance.pads, tick)
    } by {
      prove keeps_rules(
        performance,
        performance.scenes[scene_at(performance.scenes, tick)],
        show.limits,
      )
    }

    stay_in_area(performance.flights, show.limits.area, performance.pads, performance.last_tick())
  }

  prove if findings.is_empty() { starts_and_ends_parked(performance) } by {
    // The pads are full at the launch, and again at the landing.
    full_pads_hold_all(performance.flights, performance.pads, 0)
    full_pads_hold_all(performance.flights, performance.pads, performance.last_tick())
    stay_parked(performance.flights, performance.pads, performance.last_tick())
  }

  prove every finding in findings {
    finding.scene < performance.scenes.size
      and not keeps_rules(performance, performance.scenes[finding.scene], show.limits)
  } by {
    breaks_a_rule(finding, performance, show.limits)
  }

  Verdict { performance, findings }
}

fn check_motion(performance: Performance, limits: Limits) -> List<Finding> {
  proved require are_in_order(performance.scenes)
  claim every finding in result { finding.is_real(performance, limits) }
  claim every index, scene in performance.scenes {
    blame(result, index) or is_flown_safely(performance.flights, scene, limits, scene.end)
  }

  Performance { flights, scenes, .. } = performance
  var findings = List<Finding>(), fleet = Fleet(flights), watch = Watch(limits.separation)
  var before = copy fleet.positions
  for tick in 0..scenes[scenes.size - 1].end + 1 {
    invariant fleet.flights == flights and watch.separation == limits.separation

    // `before` is one tick behind, which is what makes a step a speed.
    invariant every drone, flight in flights {
      place_of(before[drone]) == place_at(flight, tick - 1)
    }

    invariant every index, each in scenes {
      blame(findings, index) or is_flown_safely(flights, each, limits, tick - 1)
    }

    fleet.advance_to(tick)
    scene = scene_at(scenes, tick)
    if watch.closest_miss(fleet.positions) is some(miss) {
      note(edit findings, Finding { scene, tick, fault: :near_miss(miss) }, limits)
    }

    check_steps(edit findings, before, fleet, limits, scene)
    before.copy_from(fleet.positions)
  }

  findings
}

fn check_steps(
  edit findings: List<Finding>,
  before: [Point],
  fleet: Fleet,
  limits: Limits,
  scene: Size,
) {
  proved require before.size == fleet.flights.size and every drone, flight in fleet.flights {
    place_of(before[drone]) == place_at(flight, fleet.tick - 1)
  }

  claim every other: Int {
    if blame(old findings, other) { blame(findings, other) }
  }

  claim blame(findings, scene) or keeps_speed(fleet.flights, limits, fleet.tick)
  claim every found in findings {
    (old findings).has(found)
      or (found.scene == scene
        and found.tick == fleet.tick
        and found.fault.is_in_motion(fleet.flights, limits, fleet.tick))
  }

  tick = fleet.tick
  for drone, at in fleet.positions {
    step = at.minus(before[drone])
    if not is_allowed(step, limits) {
      note(edit findings, Finding { scene, tick, fault: :speeding(drone, step) }, limits)
    }

    if at.z < 0 {
      note(edit findings, Finding { scene, tick, fault: :underground(drone, -at.z) }, limits)
    }
  }
}

fn is_allowed(step: Vector, limits: Limits) -> Bool {
  step.length_squared() * ticks_per_second * ticks_per_second <= limits.speed * limits.speed
    and -limits.descent <= step.z * ticks_per_second <= limits.climb
}

fn check_area(performance: Performance, limits: Limits) -> List<Finding> {
  proved require are_in_order(performance.scenes)
  claim every finding in result { finding.is_real(performance, limits) }
  claim every index, scene in performance.scenes {
    blame(result, index) or is_flown_in_area(performance, scene, limits, scene.end)
  }

  if limits.area.is_open() { return [] }
  Performance { flights, scenes, .. } = performance
  pads = Pads(performance.pads)
  var findings = List<Finding>(), fleet = Fleet(flights)
  for tick in 0..scenes[scenes.size - 1].end + 1 {
    invariant every index, each in scenes {
      blame(findings, index) or is_flown_in_area(performance, each, limits, tick - 1)
    }

    fleet.advance_to(tick)
    faults = area_faults(fleet, limits.area, pads)
    note_all(edit findings, scene_at(scenes, tick), tick, faults, limits)
  }

  findings
}

// The pads, with a quick way to tell whether a drone is over one.
type Pads { spots: [Spot], columns: Set<(Coordinate, Coordinate)> }
  claim every x: Coordinate {
    every y: Coordinate {
      @columns.has((x, y)) == any pad in @spots { pad.at.x == x and pad.at.y == y }
    }
  }

fn Pads.new(spots: [Spot]) -> Pads {
  claim result.spots == spots

  var columns = Set<(Coordinate, Coordinate)>()
  for pad in spots { columns.add((pad.at.x, pad.at.y)) }
  Pads { spots, columns }
}

fn area_faults(fleet: Fleet, area: Area, pads: Pads) -> List<Fault> {
  claim every fault in result {
    fault.is_trespass(fleet.flights, area, pads.spots, fleet.tick)
  }

  claim if result.is_empty() { keeps_area(fleet.flights, area, pads.spots, fleet.tick) }

  var faults = List<Fault>()
  for drone, at in fleet.positions {
    for boundary in Boundary.all {
      amount = area.excess(boundary, at)
      if amount == 0 or (boundary == :floor and pads.columns.has((at.x, at.y))) { continue }
      faults.push(:out_of_area(drone, Breach { boundary, amount }))
    }
  }

  faults
}

fn check_pictures(performance: Performance, limits: Limits) -> List<Finding> {
  proved require are_in_order(performance.scenes)
  claim every finding in result { finding.is_real(performance, limits) }
  claim every index, scene in performance.scenes {
    blame(result, index) or looks_right(performance, scene)
  }

  var findings = List<Finding>(), fleet = Fleet(performance.flights)
  var roles = Roles(fleet, performance.pads)
  note_all(edit findings, 0, 0, picture_faults(fleet, performance.pads, edit roles), limits)
  for index in 0..performance.scenes.size {
    invariant fleet.tick == if index == 0 { 0 } else { performance.scenes[index - 1].end }

    check_scene(edit findings, edit fleet, performance, index, limits)
  }

  findings
}

// Plays the fleet from a scene's departure to its end.
fn check_scene(
  edit findings: List<Finding>,
  edit fleet: Fleet,
  performance: Performance,
  index: Size,
  limits: Limits,
) {
  proved require are_in_order(performance.scenes) and index < performance.scenes.size
  proved require fleet.flights == performance.flights
    and fleet.tick == performance.scenes[index].departure
  claim fleet.flights == performance.flights and fleet.tick == performance.scenes[index].end
  claim every other: Int {
    if blame(old findings, other) { blame(findings, other) }
  }

  claim every found in findings {
    (old findings).has(found) or found.is_real(performance, limits)
  }

  claim blame(findings, index) or is_lit_right(performance.flights, performance.scenes[index])

  scene = performance.scenes[index]
  if find_lit_spare(edit fleet, scene.arrival) is some((tick, drone)) {
    note(edit findings, Finding { scene: index, tick, fault: :stray_light(drone) }, limits)
  }

  var roles = Roles(fleet, scene.spots)
  for tick in scene.arrival..=scene.end {
    fleet.advance_to(tick)
    note_all(edit findings, index, tick, picture_faults(fleet, scene.spots, edit roles), limits)
  }
}

// Plays the fleet through a transition, and returns the first tick on which a spare is lit, and
// that spare. Who the spares are is known only on arrival, so the transition is then played again.
fn find_lit_spare(edit fleet: Fleet, arrival: Size) -> (Size, Size)? {
  claim fleet.flights == old fleet.flights and fleet.tick == arrival
  claim if result is some((tick, drone)) {
    is_lit_spare(fleet.flights, drone, old fleet.tick, arrival, tick)
  } else {
    spares_stay_dark(fleet.flights, old fleet.tick, arrival)
  }

  var replay = copy fleet
  fleet.advance_to(arrival)
  are_spare = List.filled_by(
    fleet.positions.size,
    drone => replay.color(drone) == dark and fleet.color(drone) == dark,
  )

  while replay.tick < arrival {
    for drone, is_spare in are_spare {
      if is_spare and replay.color(drone) != dark { return (replay.tick, drone) }
    }

    replay.advance()
  }

  none
}

// Which drone was last seen on each point, and which point each drone was last seen on. They're
// only where to look first, so a wrong one can neither hide a fault nor invent one.
data Roles { drones: List<Size>, spots: List<Size?> }

fn Roles.new(fleet: Fleet, spots: [Spot]) -> Roles {
  Roles { drones: List.filled(spots.size, 0), spots: List.filled(fleet.positions.size, none) }
}

fn picture_faults(fleet: Fleet, spots: [Spot], edit roles: Roles) -> List<Fault> {
  claim every fault in result { fault.is_in_picture(fleet.flights, spots, fleet.tick) }
  claim if result.is_empty() { shows(fleet.flights, spots, fleet.tick) }

  var faults = List<Fault>()
  if find_unfilled(fleet, spots, edit roles) is some(spot) { faults.push(:unfilled(spot)) }
  if find_stray(fleet, spots, edit roles) is some(drone) { faults.push(:stray_light(drone)) }
  faults
}

fn find_unfilled(fleet: Fleet, spots: [Spot], edit roles: Roles) -> Spot? {
  for index, spot in spots {
    if fills(fleet, roles.drones[index], spot) { continue }
    roles.drones[index] = find_filler(fleet, spot) else return spot
  }

  none
}

fn find_stray(fleet: Fleet, spots: [Spot], edit roles: Roles) -> Size? {
  for drone, at in fleet.positions {
    if roles.spots[drone] is some(index) and spots[index].at == at { continue }
    if fleet.color(drone) == dark { continue }
    roles.spots[drone] = spots.find_where(spot => spot.at == at) else return drone
  }

  none
}

fn fills(fleet: Fleet, drone: Size, spot: Spot) -> Bool {
  fleet.positions[drone] == spot.at and fleet.color(drone) == spot.color
}

fn find_filler(fleet: Fleet, spot: Spot) -> Size? {
  for drone in 0..fleet.positions.size {
    if fills(fleet, drone, spot) { return drone }
  }

  none
}
