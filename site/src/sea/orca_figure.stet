// The drawing of an orca. It's one unit long, with the head toward +x and the belly toward +y.
import browser
import ./color { rgb }
import ./frame { Frame }
import ./pen { Pen, oval, trace_smooth }
import ./pod { Orca }

const outline: [(F64, F64)] = [
  // The round head, the tall fin and the back.
  (0.52, 0.02), (0.47, -0.06), (0.34, -0.108), (0.15, -0.125), (0.09, -0.13), (0.03, -0.26),
  (-0.035, -0.37), (-0.035, -0.25), (-0.06, -0.12), (-0.14, -0.102), (-0.3, -0.055),
  (-0.43, -0.016),
  // The belly and the chin.
  (-0.43, 0.016), (-0.28, 0.06), (-0.08, 0.118), (0.14, 0.132), (0.33, 0.108), (0.46, 0.064),
]

// The white runs from her chin along her belly, and curls up her flank.
const underside: [(F64, F64)] = [
  (0.51, 0.028), (0.36, 0.03), (0.26, 0.075), (0.08, 0.1), (-0.04, 0.075), (-0.12, 0.01),
  (-0.25, 0.005), (-0.17, 0.06), (-0.24, 0.072), (-0.08, 0.118), (0.14, 0.132), (0.33, 0.108),
  (0.46, 0.064),
]

const flukes: [(F64, F64)] = [
  (0.04, 0.0), (-0.02, -0.04), (-0.12, -0.11), (-0.085, -0.03), (-0.06, 0.0), (-0.085, 0.03),
  (-0.12, 0.11), (-0.02, 0.04),
]

pub fn draw_orca(pen: Pen, frame: Frame, orca: Orca) {
  // On the far side she fades into the water, so that she doesn't seem to be inside the ring.
  (water, haze) = (frame.water_at(0.0), 0.15 * orca.distance + 0.65 * orca.distance.powi(12))
  black = rgb(6, 8, 14).toward(water, haze)
  white = rgb(248, 250, 252).toward(water, haze)
  stroke = (frame.seconds * 3.4 + orca.distance * 5.0).sin()

  pen.save()
  pen.translate(orca.x, orca.y)
  pen.scale(orca.facing, 1)
  pen.rotate(orca.pitch + 0.025 * stroke)
  pen.scale(orca.length, orca.length)

  // A pale rim keeps her black from being lost in the water at night.
  pen.stroke_style = white.css(alpha: 0.45)
  pen.line_width = 1.6 / orca.length
  pen.fill_style = black.css()
  pen.save()
  pen.translate(-0.4, 0)
  pen.rotate(0.3 * stroke)
  fill_with_rim(pen, flukes)
  pen.restore()
  fill_with_rim(pen, outline)

  // Her belly, the patch behind her eye, and the gray saddle behind her fin.
  pen.fill_style = white.css()
  trace_smooth(pen, underside)
  pen.fill()
  oval(pen, 0.31, -0.032, 0.058, 0.021, tilt: 0.14)
  pen.fill_style = white.css(alpha: 0.4)
  oval(pen, -0.1, -0.08, 0.07, 0.02, tilt: -0.25)

  // Her flipper is a broad paddle.
  pen.fill_style = black.css()
  oval(pen, 0.19, 0.135, 0.085, 0.04, tilt: -0.9 + 0.1 * stroke)
  pen.restore()
}

fn fill_with_rim(pen: Pen, corners: [(F64, F64)]) {
  trace_smooth(pen, corners)
  pen.stroke()
  pen.fill()
}
