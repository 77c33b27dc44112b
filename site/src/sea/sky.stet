// The sky, which tells the time of day.
import browser
import math { pi }
import ./color { rgb }
import ./frame { Frame, scatter }
import ./pen { Pen, dot, fade, glow, oval }

pub fn draw_sky(pen: Pen, frame: Frame) {
  zenith = frame.by_light(rgb(5, 10, 32), rgb(62, 84, 150), rgb(84, 164, 226))
  horizon = frame.by_light(rgb(26, 44, 88), rgb(255, 176, 132), rgb(208, 236, 248))
  pen.fill_style = fade(pen, 0.0, zenith.css(), frame.surface(), horizon.css())
  pen.fill_rect(0, 0, frame.width, frame.surface() + 8.0)

  draw_stars(pen, frame)
  draw_sun_or_moon(pen, frame)
  draw_clouds(pen, frame)
}

fn draw_stars(pen: Pen, frame: Frame) {
  darkness = (-frame.sun_height() * 4.0).clamp(0.0, 1.0)
  if darkness == 0.0 { return }
  for i in 0..70 {
    twinkle = 0.65 + 0.35 * (frame.seconds * 1.7 + F64(i)).sin()
    pen.fill_style = rgb(255, 255, 240).css(alpha: darkness * twinkle)
    dot(
      pen,
      scatter(i, 1) * frame.width,
      scatter(i, 2) * frame.surface() * 0.9,
      0.4 + scatter(i, 3),
    )
  }
}

// Whichever is up crosses from left to right.
pub fn light_x(frame: Frame) -> F64 {
  frame.width * (0.5 - 0.44 * frame.sun_angle().floor_mod(pi).cos())
}

fn draw_sun_or_moon(pen: Pen, frame: Frame) {
  is_day = frame.sun_height() >= 0.0
  (x, height) = (light_x(frame), frame.sun_height().abs())
  y = frame.surface() + 16.0 - height.sqrt() * frame.surface() * 0.6
  color = if is_day {
    rgb(255, 226, 160).toward(rgb(255, 252, 232), height)
  } else {
    rgb(222, 232, 250)
  }

  glow(pen, x, y, if is_day { 150.0 } else { 70.0 }, color, if is_day { 0.75 } else { 0.35 })
  pen.fill_style = color.css()
  dot(pen, x, y, if is_day { 15.0 } else { 11.0 })
}

fn draw_clouds(pen: Pen, frame: Frame) {
  color = frame.by_light(rgb(60, 76, 118), rgb(255, 206, 186), rgb(255, 255, 255))
  pen.fill_style = color.css(alpha: 0.22)
  for i in 0..6 {
    x = frame.drifted(F64(i) / 6.0 + scatter(i, 4) * 0.1, 2.0 + scatter(i, 5) * 2.0, margin: 140.0)
    y = frame.surface() * (0.35 + 0.4 * scatter(i, 6))
    size = 45.0 + 50.0 * scatter(i, 7)
    oval(pen, x, y, size, 4.0)
    oval(pen, x + size * 0.3, y - 4.0, size * 0.55, 4.5)
    oval(pen, x - size * 0.45, y + 4.0, size * 0.7, 2.5)
  }
}
