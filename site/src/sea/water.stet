// The water, its light, and the marks that tell how deep it is.
import browser
import ../rules/calf { Calf }
import ../tints { tint_of }
import ../words
import ./color { rgb }
import ./frame { Frame, across_lanes, level_of, scatter }
import ./pen { Pen, dot, fade }
import ./sky { light_x }

pub fn draw_water(pen: Pen, frame: Frame) {
  depths = pen.create_linear_gradient(0, frame.y_at(0.0), 0, frame.y_at(1.0))
  for level in [0.0, 0.35, 1.0] { depths.add_color_stop(level, frame.water_at(level).css()) }
  pen.fill_style = depths
  fill_below_waves(pen, frame, frame.height)

  draw_rays(pen, frame)
  draw_marine_snow(pen, frame)
}

// This goes over the whales, so that only their backs are out of the water.
pub fn draw_surface(pen: Pen, frame: Frame) {
  (color, bottom) = (frame.water_at(0.0), frame.surface() + 46.0)
  pen.fill_style = fade(pen, frame.surface(), color.css(alpha: 0.45), bottom, color.css(alpha: 0.0))
  fill_below_waves(pen, frame, bottom)

  pen.stroke_style =
    frame.by_light(rgb(130, 160, 210), rgb(255, 222, 196), rgb(240, 252, 255)).css(alpha: 0.7)
  pen.line_width = 1.4
  trace_waves(pen, frame)
  pen.stroke()
}

fn trace_waves(pen: Pen, frame: Frame) {
  pen.begin_path()
  for x in 0..frame.width.to_int_clamped() + 8 by 8 { pen.line_to(x, frame.wave_at(F64(x))) }
}

fn fill_below_waves(pen: Pen, frame: Frame, bottom: F64) {
  trace_waves(pen, frame)
  pen.line_to(frame.width + 8.0, bottom)
  pen.line_to(0, bottom)
  pen.fill()
}

// The rays lean away from the sun or the moon, and die out well above the squid.
fn draw_rays(pen: Pen, frame: Frame) {
  light = rgb(214, 244, 255)
  top = frame.surface() + 3.0
  for i in 0..14 {
    x = frame.drifted(scatter(i, 8), 5.0, margin: 220.0)
    bottom = frame.y_at(0.3 + 0.35 * scatter(i, 9))
    lean = (x - light_x(frame)) / frame.width * (bottom - top) * 0.55
    width = 8.0 + 34.0 * scatter(i, 10)
    shimmer = 0.6 + 0.4 * (frame.seconds * 0.6 + F64(i) * 1.9).sin()
    strength = shimmer * (0.02 + 0.08 * frame.daylight()) * min(1.0, frame.sun_height().abs() * 9.0)
    pen.fill_style = fade(pen, top, light.css(alpha: strength), bottom, light.css(alpha: 0.0))
    pen.begin_path()
    pen.move_to(x, top)
    pen.line_to(x + width, top)
    pen.line_to(x + width * 2.4 + lean, bottom)
    pen.line_to(x + lean, bottom)
    pen.fill()
  }
}

// The specks drift backward, which is what makes the family seem to travel.
fn draw_marine_snow(pen: Pen, frame: Frame) {
  for i in 0..110 {
    nearness = scatter(i, 11)
    y = frame.y_at(0.03 + 1.15 * scatter(i, 12)) + 4.0 * (frame.seconds * 0.4 + F64(i)).sin()
    pen.fill_style = rgb(200, 228, 245).css(alpha: 0.08 + 0.26 * nearness)
    dot(pen, frame.drifted(scatter(i, 13), 6.0 + 22.0 * nearness), y, 0.5 + nearness)
  }
}

pub fn draw_depth_marks(pen: Pen, frame: Frame) {
  pen.font = "11px system-ui, sans-serif"
  pen.text_align = :left
  pen.text_baseline = :middle
  pen.fill_style = "rgb(214 234 248 / 0.55)"
  for depth in 200..=1400 by 200 {
    y = frame.y_at(level_of(depth))
    pen.fill_rect(0, y, 8, 1)
    pen.fill_text(words.meters(depth), 12, y)
  }
}

// A dashed line shows the deepest that the calf has been.
pub fn draw_reach(pen: Pen, frame: Frame, calf: Calf) {
  y = frame.y_at(level_of(calf.reach)).round()
  pen.save()
  pen.fill_style = tint_of(calf.id)
  pen.global_alpha = 0.45
  for x in 64..frame.width.to_int_clamped() by 12 { pen.fill_rect(x, y, 5, 1) }
  pen.global_alpha = 0.95

  // The words go between two whales' lanes, where they're least often covered.
  between_lanes = frame.width * across_lanes(2.0, frame.adults)
  pen.font = "italic 13px Georgia, 'Liberation Serif', serif"
  pen.text_align = :center
  pen.text_baseline = :top
  pen.fill_text("{calf.name()}’s deepest, {words.meters(calf.reach)}", between_lanes, y + 5.0)
  pen.restore()
}
