// The squid that the family lives on, and the fish that it passes.
import browser
import ../rules/body { deepest_dive }
import ../rules/whale { shallowest_squid }
import ./color { rgb }
import ./frame { Frame, level_of, scatter }
import ./pen { Pen, glow, oval, trace_smooth }
import ./swimmers { Swimmer }

const mantle: [(F64, F64)] = [
  (-1.5, 0.0), (-0.7, -0.46), (-0.6, -0.1), (-0.2, -0.2), (0.3, -0.15), (0.42, 0.0),
  (0.3, 0.15), (-0.2, 0.2), (-0.6, 0.1), (-0.7, 0.46),
]

// The squid are bigger the deeper they live. They flare up and shy away as a hunter nears.
pub fn draw_squid(pen: Pen, frame: Frame, swimmers: [Swimmer]) {
  (top, bottom) = (level_of(shallowest_squid), level_of(deepest_dive) + 0.12)
  for i in 0..26 {
    deepness = F64(i) / 25.0
    pulse = (frame.seconds * 1.6 + F64(i) * 2.3).sin()
    x = frame.drifted(scatter(i, 40), 12.0 + 14.0 * scatter(i, 41)) + 3.0 * pulse
    y = frame.y_at(top + (bottom - top) * deepness)
    alarm = swimmers.map(swimmer => alarm_from(swimmer, frame, x, y)).max() else 0.0
    size = (7.0 + 10.0 * deepness) * (frame.width / 900.0).clamp(0.7, 1.3)

    pen.save()
    pen.translate(x, y + alarm * 44.0 * (scatter(i, 42) - 0.5))
    pen.rotate(0.7 * (scatter(i, 43) - 0.5))
    color = rgb(255, 132, 150).toward(rgb(130, 230, 255), scatter(i, 44))
    glow(pen, 0.0, 0.0, size * 2.2, color, 0.1 + 0.3 * alarm)
    pen.scale(size, size)
    draw_one_squid(pen, color.css(alpha: 0.42 + 0.08 * pulse + 0.5 * alarm), pulse)
    pen.restore()
  }
}

fn alarm_from(hunter: Swimmer, frame: Frame, x: F64, y: F64) -> F64 {
  (jaw_x, jaw_y) = hunter.point(frame, 0.6, 0.0)
  hunter.gape() * max(0.0, 1.0 - (x - jaw_x).hypot(y - jaw_y) / hunter.length(frame))
}

fn draw_one_squid(pen: Pen, color: Str, pulse: F64) {
  pen.fill_style = color
  trace_smooth(pen, mantle)
  pen.fill()
  pen.stroke_style = color
  pen.line_width = 0.06
  pen.begin_path()
  for arm in [-1.0, -0.4, 0.4, 1.0] {
    pen.move_to(0.38, arm * 0.07)
    pen.quadratic_curve_to(
      0.75,
      arm * (0.2 + 0.1 * pulse),
      1.45 - 0.4 * arm.abs(),
      arm * (0.12 - 0.1 * pulse),
    )
  }

  pen.stroke()
}

// Lanternfish rise toward the surface at night, and sink again by day.
pub fn draw_shoals(pen: Pen, frame: Frame) {
  pen.fill_style = rgb(150, 226, 232).css(alpha: 0.4 - 0.2 * frame.daylight())
  for shoal in 0..2 {
    x = frame.drifted(0.3 + F64(shoal) * 0.55, 13.0 + 6.0 * F64(shoal), margin: 130.0)
    y = frame.y_at(0.32 + 0.12 * F64(shoal) + 0.12 * frame.sun_height())
    for i in 0..34 {
      along = scatter(i, 50 + shoal) - 0.5
      sway = (frame.seconds * 0.9 + along * 5.0).sin()
      spread = 56.0 * (0.6 - along.abs()) * (scatter(i, 52 + shoal) - 0.5) * 2.0
      oval(pen, x + 190.0 * along, y + spread + 7.0 * sway, 3.4, 1.0, tilt: 0.25 * sway)
    }
  }
}
