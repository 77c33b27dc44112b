// Shapes that several of the drawings use.
import browser
import math { tau }
import ./color { Color }

pub type Pen = CanvasRenderingContext2D

pub fn dot(pen: Pen, x: F64, y: F64, radius: F64) { oval(pen, x, y, radius, radius) }

pub fn oval(pen: Pen, x: F64, y: F64, radius_x: F64, radius_y: F64, tilt: F64 = 0.0) {
  pen.begin_path()
  pen.ellipse(x, y, radius_x, radius_y, tilt, 0, tau)
  pen.fill()
}

pub fn glow(pen: Pen, x: F64, y: F64, radius: F64, color: Color, strength: F64) {
  halo = pen.create_radial_gradient(x, y, 0, x, y, radius)
  halo.add_color_stop(0, color.css(alpha: strength))
  halo.add_color_stop(0.4, color.css(alpha: strength * 0.35))
  halo.add_color_stop(1, color.css(alpha: 0.0))
  pen.fill_style = halo
  dot(pen, x, y, radius)
}

// A gradient down the picture, between two colors.
pub fn fade(pen: Pen, top: F64, from: Str, bottom: F64, to: Str) -> CanvasGradient {
  gradient = pen.create_linear_gradient(0, top, 0, bottom)
  gradient.add_color_stop(0, from)
  gradient.add_color_stop(1, to)
  gradient
}

// Begins a closed path that rounds off each of the corners.
pub fn trace_smooth(pen: Pen, corners: [(F64, F64)]) {
  (first, last) = (corners[0], corners[corners.size - 1])
  pen.begin_path()
  pen.move_to((last.0 + first.0) / 2.0, (last.1 + first.1) / 2.0)
  for i, (x, y) in corners {
    next = corners[(i + 1) % corners.size]
    pen.quadratic_curve_to(x, y, (x + next.0) / 2.0, (y + next.1) / 2.0)
  }
}
