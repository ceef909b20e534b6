// Reads a show from its text, which README.md describes.
import ./area { Area, Corner, Fence, max_corners, min_corners, min_height }
import ./drawing { Pen }
import ./flight { FleetSize, max_drones, max_transition_ticks }
import ./formation { launch_pads }
import ./show {
  Limits, Picture, Separation, Show, Speed, Spot, is_picture_name, max_hold_seconds, max_name_size,
  max_picture_reach, max_separation, max_speed, min_separation, min_speed,
}
import ./space { Color, Point, meters, ticks_per_second }
import ./words { Mistake, Words }

const default_hold = 5 * ticks_per_second
const min_fly_seconds = 2

pub fn parse(text: Str) -> Show fails Mistake {
  claim if succeeds { result.limits.rules_out_slipping_through() }

  var header = Header {}, pictures = List<Picture>(), draft: Draft? = none
  lines = text.trim_prefix("\u{feff}").lines()
  for index, line in lines {
    if line.is_blank() or line.trim().starts_with("#") { continue }
    var words = Words(index + 1, line)
    keyword = words.word("a keyword")
    if keyword == "picture" {
      if draft.take() is some(done) { pictures.push(done.finish()) }
      draft = Draft.start(edit words, header.to_show(words))
    } else if edit draft is some(current) {
      current.read(keyword, edit words)
    } else {
      header.read(keyword, edit words)
    }

    words.finish()
  }

  last = draft else fail Mistake { line: max(lines.size, 1), message: "the show has no pictures" }
  pictures.push(last.finish())
  Show { ..last.settings, pictures }
}

// The settings, which come before the first picture.
type Header {
  drones: FleetSize? = none,
  separation: Separation? = none,
  speed: Speed? = none,
  climb: Speed? = none,
  descent: Speed? = none,
  audience: Point? = none,
  travel: Color? = none,
  area: Area = Area {},
  fence_line: Int = 0,
  seen: Set<Text> = Set(),
}

fn Header.read(edit self, keyword: Str, edit words: Words) {
  match keyword {
    "drones" => @drones = words.whole(keyword, 1, max_drones)
    "separation" => @separation = words.length(keyword, min_separation, max_separation)
    "speed" => @speed = words.length(keyword, min_speed, max_speed)
    "climb" => @climb = words.length(keyword, min_speed, max_speed)
    "descent" => @descent = words.length(keyword, min_speed, max_speed)
    "audience" => @audience = words.point()
    "travel" => @travel = words.color()
    "fence" => (@area.fence, @fence_line) = (read_fence(edit words), words.line)
    "ceiling" => @area.ceiling = words.length(keyword, min_height, max_picture_reach)
    "floor" => @area.floor = words.length(keyword, min_height, max_picture_reach)
    else => fail words.mistake("'{keyword}' isn't a setting")
  }

  allow_once(edit @seen, keyword, words)
}

fn read_fence(edit words: Words) -> Fence {
  var corners = List<Corner>()
  while words.has_more() { corners.push(words.corner()) }
  if not min_corners <= corners.size <= max_corners {
    fail words.mistake("a fence must have from {min_corners} to {max_corners} corners")
  }

  Fence.around(corners)
    else fail words.mistake("a fence must be convex, with no corner twice and no three in line")
}

fn allow_once(edit seen: Set<Text>, keyword: Str, words: Words) {
  if seen.has(keyword) { fail words.mistake("{keyword} is set twice") }
  seen.add(keyword)
}

// Returns a show that has no pictures yet. `words` is the line that starts a picture.
fn Header.to_show(self, words: Words) -> Show {
  drones = @drones else fail words.mistake("drones must be set before the first picture")
  separation =
    @separation else fail words.mistake("separation must be set before the first picture")
  speed = @speed else fail words.mistake("speed must be set before the first picture")

  // Any faster, and two drones could pass through each other between one tick and the next.
  fastest = separation * ticks_per_second / 2
  if speed > fastest {
    fail words.mistake("with this separation, speed can be at most {meters(fastest)}")
  }

  for pad in launch_pads(drones, separation) {
    if @area.excess(:fence, pad.at) > 0 {
      message = "the pad at {meters(pad.at.x)} {meters(pad.at.y)} is outside the fence"
      fail Mistake { line: @fence_line, message }
    }
  }

  (climb, descent) = (@climb else speed, @descent else speed)
  limits = Limits { separation, speed, climb, descent, area: @area }
  Show { drones, limits, audience: @audience, travel: @travel, pictures: [] }
}

// A picture that's being read.
type Draft {
  settings: Show,
  line: Int,
  picture: Picture,
  spot_lines: List<Int> = [],
  pen: Pen = Pen(),
  seen: Set<Text> = Set(),
}

fn Draft.start(edit words: Words, take settings: Show) -> Draft {
  name = words.word("the picture's name")
  if not is_picture_name(name) {
    fail words.mistake("a name has up to {max_name_size} letters, digits, - and _")
  }

  picture = Picture { name, fly: none, hold: default_hold, spots: [] }
  Draft { settings, line: words.line, picture }
}

fn Draft.read(edit self, keyword: Str, edit words: Words) {
  match keyword {
    "fly" => {
      allow_once(edit @seen, keyword, words)
      seconds = words.whole(keyword, min_fly_seconds, max_transition_ticks / ticks_per_second)
      @picture.fly = seconds * ticks_per_second
    }
    "hold" => {
      allow_once(edit @seen, keyword, words)
      @picture.hold = words.whole(keyword, 0, max_hold_seconds) * ticks_per_second
    }
    "travel" => {
      allow_once(edit @seen, keyword, words)
      @picture.travel = words.color()
    }
    else => {
      spots = @pen.draw(keyword, edit words)
      for spot in spots { @add(spot, words) }
    }
  }
}

// No plan could fly a picture that has too many points, crowded ones or one outside the area, so
// those are mistakes.
fn Draft.add(edit self, spot: Spot, words: Words) {
  if @picture.spots.size == @settings.drones {
    fail words.mistake("{@picture.name} has more points than there are drones")
  }

  if @settings.limits.area.first_breach(spot.at) is some(breach) {
    fail words.mistake("a point is {breach.words()}")
  }

  separation = @settings.limits.separation
  for index, other in @picture.spots {
    squared = spot.at.distance_squared(other.at)
    if squared < separation * separation {
      fail words.mistake(
        "a point is {meters(squared.isqrt())} m from one on line {@spot_lines[index]}, "
          + "and the separation is {meters(separation)} m"
      )
    }
  }

  @picture.spots.push(spot)
  @spot_lines.push(words.line)
}

fn Draft.finish(self) -> Picture {
  if @picture.spots.is_empty() {
    fail Mistake { line: @line, message: "{@picture.name} has no points" }
  }

  @picture
}
