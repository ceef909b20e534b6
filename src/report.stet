// Words an audit's verdict for the designer.
import ./area { Area }
import ./audit { Verdict }
import ./findings { Fault, blame }
import ./flight { max_transition_ticks }
import ./margins { Margins }
import ./pace { Pace }
import ./schedule { Performance, Scene }
import ./show { Limits, Show }
import ./solver { Advice }
import ./space { Point, Vector, meters, ticks_per_second }
import ./transition { Summary }

// `summaries` is empty if the flights weren't planned in this run.
pub fn write(show: Show, files: [List<u8>], verdict: Verdict, summaries: [Summary]) -> Text {
  // Every transition has its entry, once and in order.
  claim result.bytes
    == range_list(0, verdict.performance.scenes.size)
        .flat_map(index => entry(verdict, index, show.limits, summaries).bytes)
      + conclusion(show, files, verdict).bytes

  var report = ""
  for index in 0..verdict.performance.scenes.size {
    report.add(entry(verdict, index, show.limits, summaries))
  }

  report + conclusion(show, files, verdict)
}

fn title(scenes: [Scene], index: Size) -> Text {
  origin = if index == 0 { "launch" } else { scenes[index - 1].name }
  "{index + 1}. {origin} -> {scenes[index].name}"
}

fn entry(verdict: Verdict, index: Size, limits: Limits, summaries: [Summary]) -> Text {
  claim result.bytes.starts_with(
    title(verdict.performance.scenes, index).bytes
      + if blame(verdict.findings, index) { ": UNSOLVED".bytes } else { ": ok".bytes }
  )

  scenes = verdict.performance.scenes
  findings = verdict.findings.filter(finding => finding.scene == index)
  var text = title(scenes, index) + if findings.is_empty() { ": ok" } else { ": UNSOLVED" }
  text.add(", {timing(scenes[index])}")
  if summaries.get(index) is some(summary) { text.add(changes(summary)) }
  text.add("\n")

  if findings.is_empty() { return text }
  for finding in findings {
    text.add("   at tick {finding.tick} ({seconds(finding.tick)}), ")
    text.add("{describe(finding.fault, limits)}\n")
  }

  if summaries.get(index) is some(summary) { text.add("   {advice_line(summary.advice)}\n") }
  text
}

fn conclusion(show: Show, files: [List<u8>], verdict: Verdict) -> Text {
  claim result.bytes.starts_with(
    if verdict.is_accepted() { "accepted: ".bytes } else { "rejected: ".bytes }
  )

  scenes = verdict.performance.scenes
  if not verdict.is_accepted() {
    unsolved = Set.of(verdict.findings.map(finding => finding.scene)).size
    return "rejected: {unsolved} of {scenes.size} transitions unsolved\n"
  }

  largest = files.map(file => file.size).max() else panic("a show has a drone")
  last_tick = scenes[scenes.size - 1].end
  "accepted: {show.drones.with_noun("drone", "drones")}, {seconds(last_tick)}, "
    + "{last_tick + 1} ticks checked, largest flight {largest} bytes\n"
    + area_line(verdict.performance, show.limits.area)
}

fn area_line(performance: Performance, area: Area) -> Text {
  if area.is_open() { return "" }
  margins = Margins.of(performance, area.fence)
  var line = "area: highest {meters(margins.highest)} m"
  if margins.nearest_to_fence is some(nearest) {
    line.add(", nearest to the fence {meters(nearest)} m")
  }

  line + "\n"
}

fn seconds(ticks: Int) -> Text { "{F64(100 * ticks / ticks_per_second) / 100.0} s" }

fn timing(scene: Scene) -> Text {
  "flies {seconds(scene.arrival - scene.departure)} from {seconds(scene.departure)}"
}

fn changes(summary: Summary) -> Text {
  var text = ""
  if summary.delayed > 0 { text.add(", {summary.delayed} delayed") }
  if summary.detoured > 0 { text.add(", {summary.detoured} detoured") }
  if summary.swells { text.add(", swells to make room") }
  text
}

fn advice_line(advice: Advice) -> Text {
  longest = max_transition_ticks / ticks_per_second
  match advice {
    :enough(time) => "fly {time} would be enough"
    :may_need(time) => "it may need {time} s, and a transition can take at most {longest} s"
    :too_tight => "the area may be too tight"
  }
}

fn describe(fault: Fault, limits: Limits) -> Text {
  match fault {
    :near_miss(miss) => "drones {miss.first + 1} and {miss.second + 1} are "
      + "{meters(miss.distance_squared.isqrt())} m apart, and need {meters(limits.separation)}"
    :speeding(drone, step) => "drone {drone + 1} {excess(step, limits)}"
    :underground(drone, depth) => "drone {drone + 1} is {meters(depth)} m below the ground"
    :unfilled(spot) => "there's no drone at {place(spot.at)} that shows {spot.color.hex()}"
    :stray_light(drone) => "drone {drone + 1} is lit, but isn't in the picture"
    :out_of_area(drone, breach) => "drone {drone + 1} is {breach.words()}"
      + if breach.boundary == :floor { ", away from the pads" } else { "" }
  }
}

fn place(at: Point) -> Text { "{meters(at.x)} {meters(at.y)} {meters(at.z)}" }

fn excess(step: Vector, limits: Limits) -> Text {
  Pace { motion, speed_squared, limit } = Pace.worst(step, limits)

  // This rounds up, so that a speed that's over its limit never prints as equal to it.
  speed = (speed_squared - 1).isqrt() + 1
  "{motion.name} at {meters(speed)} m/s, and the limit is {meters(limit)}"
}
