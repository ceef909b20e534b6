// Plans a whole show, from the launch pads through each picture and back.
import parallel
import ./flight { Fade, Flight, Segment, TransitionTicks }
import ./formation
import ./formula { faded, fading_time, shade_of }
import ./route { ticks_per_beat }
import ./show { Show, Spot }
import ./space { Color, dark, ticks_per_second }
import ./transition { Summary, Transition }

const fade_ticks = ticks_per_second

// There's a summary for the transition to each picture, and then one for the landing.
pub data Plan { flights: List<Flight>, summaries: List<Summary> }

pub fn plan(show: Show) -> Plan {
  pads = formation.launch_pads(show.drones, show.limits.separation)
  formations = [pads] + show.pictures.map(picture => formation.with_spares(picture, show)) + [pads]
  places = formations.map(spots => spots.map(spot => spot.at))

  // A transition joins places and not particular drones, so each can be planned on its own core.
  transitions = parallel.filled_by(formations.size - 1, i => {
    transition.plan(places[i], places[i + 1], show.limits, show.pictures.get(i)?.fly)
  })

  Plan {
    flights: List.filled_by(show.drones, pad => follow(pad, show, formations, transitions)),
    summaries: transitions.map(each => each.summary),
  }
}

// Follows the drone on one pad through all the transitions.
fn follow(pad: Size, show: Show, formations: [List<Spot>], transitions: [Transition]) -> Flight {
  var flight = Flight {
    drone: pad + 1,
    transitions: [],
    start: formations[0][pad].at,
    segments: [],
    fades: [],
  }

  var place = pad
  for index, transition in transitions {
    legs = transition.legs(place)
    old_color = formations[index][place].color
    place = transition.destinations[place]
    color = formations[index + 1][place].color

    ticks = TransitionTicks(legs.sum(leg => leg.beats) * ticks_per_beat)
    flight.transitions.push(ticks)
    for leg in legs { flight.segments.append(leg.segments()) }
    flight.fades.append(fades_between(old_color, color, show.travel_color(index), ticks))
    if show.pictures.get(index) is some(picture) and picture.hold > 0 {
      flight.segments.push(Segment.hover(picture.hold))
      flight.fades.push(Fade { ticks: picture.hold, color })
    }
  }

  flight
}

// There are as many fades whatever the colors, so a travel color can't change a flight's size.
fn fades_between(
  old_color: Color,
  color: Color,
  travel: Color?,
  ticks: TransitionTicks,
) -> List<Fade> {
  require ticks >= 2 * fade_ticks
  claim if travel is some(chosen) and (old_color != dark or color != dark) {
    every tick in ticks_per_second..=ticks - ticks_per_second {
      faded(old_color, result, tick) == shade_of(chosen)
    }
  }

  // No travel color lights a spare, or spills over into a picture.
  claim if old_color == dark and color == dark {
    every tick in 0..=ticks { faded(old_color, result, tick) == shade_of(dark) }
  }

  claim faded(old_color, result, ticks) == shade_of(color) and fading_time(result) == ticks

  (leaving, arriving) = trip_colors(old_color, color, travel)
  var fades: List<Fade> = [Fade { ticks: fade_ticks, color: leaving }]
  if ticks > 2 * fade_ticks {
    fades.push(Fade { ticks: ticks - 2 * fade_ticks, color: arriving })
  }

  fades + [Fade { ticks: fade_ticks, color }]
}

// Returns what a drone shows a second after it leaves, and a second before it arrives.
fn trip_colors(old_color: Color, color: Color, travel: Color?) -> (Color, Color) {
  // A spare stays dark, even in a transition that has a travel color.
  is_spare = old_color == dark and color == dark
  if travel is some(chosen) and not is_spare { return (chosen, chosen) }

  // Otherwise a drone dims for its trip, so that each picture stands out when it arrives. One that
  // won't be in the next picture goes out altogether.
  if color == dark { (dark, dark) } else { (dimmed(old_color), dimmed(color)) }
}

fn dimmed(color: Color) -> Color { dark.toward(color, 2, 5) }
