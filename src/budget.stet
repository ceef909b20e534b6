// How much searching one transition may have. A search's size is its drones times its beats.
import ./outline { Outline, max_total_beats, min_trip_beats }
import ./route { beats_per_second }

// A search that succeeds seldom takes more than two turns for each drone. So while there's a
// roomier outline left to try, it's given few.
const hasty_turns_per_drone = 3
const last_turns_per_drone = 20
const extra_turns = 300

// A small search gets all its turns, and none gets more work than a large one.
const small_search = 50_000
const large_search = 200_000

// A turn takes time in proportion to the beats. So a search that has spare time gets fewer turns,
// and does no more work than it would at the planner's own pace.
pub fn max_turns(outline: Outline, total_beats: Int, is_last_outline: Bool) -> Int {
  drones = outline.drones()
  turns_per_drone = if is_last_outline { last_turns_per_drone } else { hasty_turns_per_drone }
  affordable = outline.total_beats_with_slack().clamp(small_search / drones, large_search / drones)
  (turns_per_drone * drones + extra_turns) * min(affordable, total_beats) / total_beats
}

// Whether a search succeeds is partly luck, so an unsolved transition is tried in other times: the
// shortest whole seconds that it could take, and multiples of its usual time. A failed search is
// slow, so there are limits on its size.
const short_times = 12
const short_times_total_size = 50_000
const slowdowns = [2, 4]
const largest_slow_search = 20_000

// Returns those times in total beats, from the shortest up. They mustn't depend on `fly`, so that a
// solution in one of them is found again for any `fly` that it fits in.
pub fn other_times(straight: Outline, swollen: Outline) -> List<Int> {
  drones = straight.drones()
  shortest = max(straight.total_beats_at_top_speed(), min_trip_beats).round_up(beats_per_second)
  var times = List<Int>(), total_size = 0
  for beats in shortest..=max_total_beats by beats_per_second {
    total_size += drones * beats
    if times.size == short_times or total_size > short_times_total_size { break }
    times.push(beats)
  }

  usual = swollen.total_beats_with_slack()
  for slowdown in slowdowns {
    beats = min(slowdown * usual, max_total_beats)
    if drones * beats <= largest_slow_search { times.push_unique(beats) }
  }

  times.sorted()
}
