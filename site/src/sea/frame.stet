// The size, time and light of one frame, which all the drawing shares.
import math { pi, tau }
import ../rules/body { deepest_dive }
import ./color { Color, rgb }

pub data Frame {
  width: F64,
  height: F64,
  seconds: F64 = 0.0,  // For ripples and drift, which carry on while the game is paused.
  minute: F64 = 0.0,   // Since dawn.
  adults: F64 = 4.0,   // How many have to fit side by side.
}

pub fn Frame.surface(self) -> F64 { max(@height * 0.2, 140.0) }

// How far down the picture a depth is, from 0 to 1. The shallows get more than their share, since
// that's where the family spends its time together.
pub fn level_of(depth: Int) -> F64 { (F64(depth) / F64(deepest_dive)).pow(0.72) }

pub fn Frame.y_at(self, level: F64) -> F64 { @surface() + level * (@height * 0.87 - @surface()) }

pub fn Frame.whale_length(self) -> F64 {
  min(@width * 0.92 / @adults, @height * 0.25).clamp(90.0, 260.0)
}

// Where the calf is when the others gather round her.
pub fn Frame.hub(self) -> (F64, F64) { (@width / 2.0, @surface() + 0.21 * @whale_length()) }

// Each adult has a lane of her own. This is how far across the picture a number of lanes reaches,
// from 0 to 1.
pub fn across_lanes(lanes: F64, adults: F64) -> F64 { 0.04 + 0.94 * lanes / adults }

// The sun goes round once a day, and has just risen at dawn.
pub fn Frame.sun_angle(self) -> F64 { (@minute + 25.0) / 1440.0 * tau }

// It's 1 at noon, and -1 at midnight.
pub fn Frame.sun_height(self) -> F64 { @sun_angle().sin() }

pub fn Frame.daylight(self) -> F64 { (@sun_height() * 1.6 + 0.5).clamp(0.0, 1.0) }

// Picks a color for the time of day.
pub fn Frame.by_light(self, night: Color, twilight: Color, day: Color) -> Color {
  sun = @sun_height()
  if sun < 0.0 { twilight.toward(night, -sun * 3.5) } else { twilight.toward(day, sun * 2.2) }
}

pub fn Frame.water_at(self, level: F64) -> Color {
  shallows = @by_light(rgb(17, 56, 98), rgb(36, 122, 160), rgb(34, 156, 196))
  middle = @by_light(rgb(9, 30, 62), rgb(13, 56, 104), rgb(13, 72, 128))
  abyss = rgb(3, 9, 22)
  if level < 0.35 {
    shallows.toward(middle, level / 0.35)
  } else {
    middle.toward(abyss, (level - 0.35) / 0.65)
  }
}

// The height of the swell at a point across the picture.
pub fn Frame.wave_at(self, x: F64) -> F64 {
  @surface()
    + 2.6 * (x / 47.0 + @seconds * 1.3).sin()
    + 1.4 * (x / 19.0 + @seconds * 2.1 + pi).sin()
}

// A number from 0 to 1 that looks random, but is always the same for the same arguments. It lets
// stars and specks stay in their places without being stored.
pub fn scatter(index: Int, salt: Int) -> F64 {
  ((F64(index) * 12.9898 + F64(salt) * 78.233).sin() * 43758.5453).floor_mod(1.0)
}

// Where something that drifts past is now, given where it began as a share of the width. It comes
// round again once it has left the picture.
pub fn Frame.drifted(self, start: F64, pixels_a_second: F64, margin: F64 = 40.0) -> F64 {
  span = @width + 2.0 * margin
  (start * span - @seconds * pixels_a_second).floor_mod(span) - margin
}
