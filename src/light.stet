// Plays a flight's fades.
import ./flight { Fade, Flight }
import ./formula { Shade, Wait, faded, shade_at, shade_of }
import ./space { Color, dark }

pub type Light {
  settled: Color,  // the color at the end of the last fade that finished
  elapsed: Size,   // the ticks since then
  unfinished: [Fade],
}
  claim @unfinished.is_empty() or @elapsed < @unfinished[0].ticks

// What it will show in some ticks.
pub spec fn Light.ahead(self, ticks: Int) -> Shade {
  opaque
  faded(@settled, @unfinished, @elapsed + ticks)
}

pub fn Light.new(flight: Flight) -> Light {
  claim every wait: Wait { result.ahead(wait.ticks) == shade_at(flight, wait.ticks) }

  Light { settled: dark, elapsed: 0, unfinished: flight.fades }
}

// Moves on by one tick. After its last fade, the light stays as it is.
pub fn Light.advance(edit self) {
  claim every wait: Wait { @ahead(wait.ticks) == (old self).ahead(wait.ticks + 1) }

  fade = @unfinished.first() else return
  @elapsed += 1
  if @elapsed == fade.ticks {
    self = Light { settled: fade.color, elapsed: 0, unfinished: @unfinished[1..] }
  }
}

pub fn Light.color(self) -> Color {
  claim shade_of(result) == @ahead(0)

  fade = @unfinished.first() else return @settled
  if fade.color == @settled { @settled } else { @settled.toward(fade.color, @elapsed, fade.ticks) }
}

test "a light starts dark, fades evenly, holds, and keeps its last color" {
  orange = Color(200, 100, 0)
  fades = [
    Fade { ticks: 4, color: orange },
    Fade { ticks: 1, color: orange },
    Fade { ticks: 2, color: Color(0, 100, 51) },
  ]

  var light = Light { settled: dark, elapsed: 0, unfinished: fades }, seen = List<Text>()
  for _ in 0..9 {
    seen.push(light.color().hex())
    light.advance()
  }

  expect seen.join(" ") == "#000000 #321900 #643200 #964b00 #c86400 #c86400 #646419 #006433 #006433"
}
