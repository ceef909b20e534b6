// What an audit can find wrong. Drones are given by their indexes, which start at 0.
import ./proximity { NearMiss }
import ./show { Spot }
import ./space { Vector }

pub type Fault =
  | near_miss(NearMiss)
  | speeding(drone: Size, step: Vector)  // It broke one of the speed limits in this one tick.
  | underground(drone: Size, depth: Int)
  | unfilled(Spot)
  | stray_light(drone: Size)

// Returns a number for the fault's kind, and one that's larger for a worse fault of that kind.
fn Fault.rank(self) -> (Int, Int) {
  match self {
    :near_miss(miss) => (0, -miss.distance_squared)
    :speeding(_, step) => (1, step.length_squared())
    :underground(_, depth) => (2, depth)
    :unfilled(_) => (3, 0)
    :stray_light(_) => (4, 0)
  }
}

pub data Finding { scene: Size, tick: Size, fault: Fault }

pub spec fn blame(findings: [Finding], scene: Int) -> Bool {
  opaque
  any finding in findings { finding.scene == scene }
}

// Keeps the worst fault of each kind in each scene, or the earliest of the worst.
pub fn note(edit findings: List<Finding>, finding: Finding) {
  claim every scene: Int {
    blame(findings, scene) == (scene == finding.scene or blame(old findings, scene))
  }

  (kind, severity) = finding.fault.rank()
  same =
    findings.find_last_where(kept => kept.scene == finding.scene and kept.fault.rank().0 == kind)
  if same is some(index) {
    if severity > findings[index].fault.rank().1 { findings[index] = finding }
  } else {
    findings.push(finding)
  }
}
