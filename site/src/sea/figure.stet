// The drawing of a sperm whale. It's one unit long, with the head toward +x and the belly
// toward +y.
import browser
import ../tints { tint_of }
import ./color { Color, rgb }
import ./frame { Frame, scatter }
import ./pen { Pen, dot, fade, oval, trace_smooth }
import ./swimmers { Swimmer }

const outline: [(F64, F64)] = [
  // The square head, the back, the hump and the knuckles behind it.
  (0.508, -0.03), (0.505, -0.098), (0.45, -0.112), (0.3, -0.108), (0.18, -0.1), (0.06, -0.106),
  (-0.06, -0.098), (-0.11, -0.092), (-0.15, -0.122), (-0.172, -0.078), (-0.21, -0.08),
  (-0.228, -0.062), (-0.258, -0.064), (-0.28, -0.046), (-0.35, -0.028), (-0.43, -0.012),
  // The keel, the belly and the upper lip.
  (-0.43, 0.012), (-0.35, 0.036), (-0.27, 0.064), (-0.2, 0.068), (-0.08, 0.1), (0.06, 0.116),
  (0.17, 0.106), (0.23, 0.078), (0.33, 0.066), (0.44, 0.058), (0.495, 0.04),
]

// These are measured from the end of the tail, and from the hinge of the jaw.
const flukes: [(F64, F64)] = [
  (0.03, 0.0), (0.0, -0.016), (-0.04, -0.056), (-0.115, -0.092), (-0.088, -0.05), (-0.092, -0.012),
  (-0.066, 0.0), (-0.092, 0.012), (-0.088, 0.05), (-0.115, 0.092), (-0.04, 0.056), (0.0, 0.016),
]

const jaw: [(F64, F64)] = [
  (-0.04, -0.012), (0.1, -0.008), (0.235, -0.006), (0.235, 0.008), (0.1, 0.014), (-0.04, 0.028),
]

// How far a wave that runs down her spine has pushed this part of her.
fn bend(swimmer: Swimmer, x: F64) -> F64 {
  looseness = 0.05 + 2.6 * min(0.0, x - 0.15).powi(2)
  0.055 * swimmer.effort() * looseness * (swimmer.stroke + x * 4.0).sin()
}

pub fn draw_whale(pen: Pen, frame: Frame, swimmer: Swimmer, is_asleep: Bool) {
  ((x, y), length) = (swimmer.center(frame), swimmer.length(frame))
  level = (y - frame.surface()) / (frame.y_at(1.0) - frame.surface())

  // A calf is paler and plumper, and everyone fades into the dark.
  youth = (1.0 - swimmer.size).clamp(0.0, 0.6)
  gloom = 0.14 + 0.3 * level + 0.16 * (1.0 - frame.daylight())
  back = rgb(128, 138, 156).toward(rgb(214, 218, 228), youth).toward(frame.water_at(level), gloom)
  belly =
    rgb(40, 48, 68).toward(rgb(130, 140, 160), youth).toward(frame.water_at(level), gloom * 0.6)

  pen.save()
  pen.translate(x, y)
  pen.scale(swimmer.facing(), 1)
  pen.rotate(swimmer.pitch())
  pen.scale(length, length * (1.0 + 0.3 * youth))
  draw_flukes(pen, swimmer, back.toward(belly, 0.6).toward(frame.water_at(level), 0.15))
  draw_jaw(pen, swimmer, rgb(226, 228, 230).toward(belly, 0.2 + gloom * 0.6), frame.seconds)
  draw_body(pen, swimmer, back, belly, length)
  draw_skin(pen, swimmer)
  draw_flipper(pen, swimmer, belly.toward(back, 0.3))
  draw_eye(pen, is_asleep, 1.0 + youth)
  pen.restore()
}

fn draw_body(pen: Pen, swimmer: Swimmer, back: Color, belly: Color, length: F64) {
  trace_smooth(pen, outline.map(((x, y)) => (x, y + bend(swimmer, x))))
  pen.fill_style = fade(pen, -0.11, back.css(), 0.09, belly.css())
  pen.fill()

  // A rim of her own color along her back tells her from the others.
  pen.stroke_style = fade(pen, -0.1, tint_of(swimmer.id), 0.03, "{tint_of(swimmer.id)}00")
  pen.line_width = 1.3 / length
  pen.stroke()
}

fn draw_flukes(pen: Pen, swimmer: Swimmer, color: Color) {
  slope = (bend(swimmer, -0.41) - bend(swimmer, -0.47)) / 0.06
  pen.save()
  pen.translate(-0.41, bend(swimmer, -0.41))
  pen.rotate(slope * 1.3)
  trace_smooth(pen, flukes)
  pen.fill_style = color.css()
  pen.fill()
  pen.restore()
}

fn draw_jaw(pen: Pen, swimmer: Swimmer, color: Color, seconds: F64) {
  snap = max(0.0, (seconds * 2.2 + F64(swimmer.id)).sin())
  pen.save()
  pen.translate(0.22, 0.078 + bend(swimmer, 0.22))
  pen.rotate(-0.06 + swimmer.gape() * (0.16 + 0.3 * snap))
  trace_smooth(pen, jaw)
  pen.fill_style = color.css()
  pen.fill()
  pen.restore()
}

// Wrinkles cover her flanks, and the squid leave pale scars on a grown whale's head.
fn draw_skin(pen: Pen, swimmer: Swimmer) {
  pen.line_cap = :round
  pen.line_width = 0.004
  pen.stroke_style = "rgb(8 16 32 / 0.22)"
  pen.begin_path()
  for i in 0..16 {
    x = 0.1 - 0.33 * scatter(i, 20)
    y = (scatter(i, 21) - 0.5) * (0.15 + 0.25 * x)
    pen.move_to(x, y + bend(swimmer, x))
    pen.quadratic_curve_to(
      x - 0.025,
      y - 0.008 + bend(swimmer, x - 0.025),
      x - 0.055,
      y + bend(swimmer, x - 0.055),
    )
  }

  pen.stroke()
  if swimmer.size < 0.8 { return }

  pen.stroke_style = "rgb(235 242 250 / 0.25)"
  pen.begin_path()
  for i in 0..4 {
    (x, y) = (0.32 + 0.13 * scatter(i, swimmer.id), -0.07 + 0.09 * scatter(i + 9, swimmer.id))
    pen.move_to(x, y)
    pen.line_to(x + 0.03, y + 0.04 * (scatter(i + 18, swimmer.id) - 0.5))
  }

  pen.stroke()
}

fn draw_flipper(pen: Pen, swimmer: Swimmer, color: Color) {
  pen.fill_style = color.css()
  oval(pen, 0.105, 0.092, 0.052, 0.02, tilt: -0.6 + 0.2 * swimmer.effort() * swimmer.stroke.sin())
}

fn draw_eye(pen: Pen, is_asleep: Bool, size: F64) {
  (x, y) = (0.205, 0.03)
  if is_asleep {
    pen.stroke_style = "rgb(225 235 245 / 0.8)"
    pen.line_width = 0.006
    pen.begin_path()
    pen.arc(x, y - 0.006, 0.013, 0.4, 2.7)
    pen.stroke()
    return
  }

  pen.fill_style = "rgb(210 222 236 / 0.35)"
  dot(pen, x, y, 0.015 * size)
  pen.fill_style = "#080d18"
  dot(pen, x, y, 0.0105 * size)
  pen.fill_style = "white"
  dot(pen, x + 0.003, y - 0.004, 0.0035 * size)
}
