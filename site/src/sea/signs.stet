// The small signs around a whale that say who she is and what she's doing.
import browser
import math { tau }
import ../rules/names { name_of }
import ../rules/whale { Whale }
import ../tints { tint_of }
import ./color { rgb }
import ./frame { Frame, scatter }
import ./pen { Pen, dot, glow }
import ./swimmers { Swimmer }

pub fn draw_adult_signs(pen: Pen, frame: Frame, swimmer: Swimmer, whale: Whale) {
  if whale.is_feeding() { draw_clicks(pen, frame, swimmer) }
  if whale.is_napping() { draw_snores(pen, frame, swimmer) }
  if whale.body.must_turn_up() { draw_bubbles(pen, frame, swimmer) }
  if whale.body.depth == 0 { draw_spout(pen, frame, swimmer) }
}

// Three things take turns to run from 0 to 1, each in the given number of seconds.
fn staggered(frame: Frame, period: F64) -> List<F64> {
  [0.0, 1.0, 2.0].map(turn => (frame.seconds / period + turn / 3.0).floor_mod(1.0))
}

// She finds squid in the dark by the echoes of her clicks.
fn draw_clicks(pen: Pen, frame: Frame, swimmer: Swimmer) {
  (x, y) = swimmer.point(frame, 0.46, -0.02)
  pen.line_width = 1.3
  for progress in staggered(frame, 1.3) {
    pen.stroke_style = rgb(150, 240, 255).css(alpha: 0.6 * (1.0 - progress) * swimmer.gape())
    pen.begin_path()
    pen.arc(
      x,
      y,
      swimmer.length(frame) * (0.1 + 0.65 * progress),
      swimmer.pitch() - 0.45,
      swimmer.pitch() + 0.45,
    )
    pen.stroke()
  }
}

fn draw_snores(pen: Pen, frame: Frame, swimmer: Swimmer) {
  (x, y) = swimmer.point(frame, 0.28, 0.17)
  for progress in staggered(frame, 3.6) {
    pen.font = "italic {(10.0 + 8.0 * progress).round()}px Georgia, serif"
    pen.fill_style = rgb(235, 244, 255).css(alpha: 0.85 * (progress * tau / 2.0).sin())
    pen.fill_text("z", x + 20.0 * progress, y - 36.0 * progress)
  }
}

fn draw_bubbles(pen: Pen, frame: Frame, swimmer: Swimmer) {
  (x, y) = swimmer.point(frame, 0.47, -0.11)
  for i in 0..7 {
    progress = (frame.seconds * 0.9 + scatter(i, 30)).floor_mod(1.0)
    pen.fill_style = rgb(220, 242, 255).css(alpha: 0.5 * (1.0 - progress))
    bubble_y = max(y + 34.0 * progress, frame.surface() + 6.0)
    dot(
      pen,
      x - (14.0 + 22.0 * scatter(i, 31)) * progress - 4.0,
      bubble_y,
      1.0 + 2.0 * scatter(i, 32),
    )
  }
}

// A sperm whale's blowhole is at the very front of her head, and she blows forward.
fn draw_spout(pen: Pen, frame: Frame, swimmer: Swimmer) {
  (x, y) = swimmer.point(frame, 0.47, -0.11)
  progress = (frame.seconds / 4.2 + F64(swimmer.id) * 0.37).floor_mod(1.0) * 2.2
  if progress > 1.0 or y > frame.surface() + 6.0 { return }

  reach = swimmer.length(frame) * 0.24 * progress.sqrt()
  pen.fill_style = rgb(255, 255, 255).css(alpha: 0.5 * (1.0 - progress))
  for i in 0..26 {
    (angle, distance) = (0.8 + 0.55 * scatter(i, 33), scatter(i, 34))
    fall = progress * progress * distance * 9.0
    dot(
      pen,
      x + reach * distance * angle.cos() * swimmer.facing(),
      y - reach * distance * angle.sin() + fall,
      0.8 + 4.0 * distance * progress,
    )
  }
}

// The picked whale is lit from behind.
pub fn draw_halo(pen: Pen, frame: Frame, swimmer: Swimmer) {
  for ahead in [-0.25, 0.0, 0.28] {
    (x, y) = swimmer.point(frame, ahead, 0.0)
    glow(pen, x, y, swimmer.length(frame) * 0.42, rgb(200, 240, 255), 0.45)
  }
}

// A calf in company has a warm light around her.
pub fn draw_comfort(pen: Pen, frame: Frame, calf: Swimmer) {
  (x, y) = calf.center(frame)
  glow(pen, x, y, calf.length(frame) * 1.15, rgb(255, 226, 200), 0.24)
}

// A calf who is alone or frightened calls for the others.
pub fn draw_calls(pen: Pen, frame: Frame, calf: Swimmer, tint: Str) {
  (x, y) = calf.center(frame)
  pen.save()
  pen.stroke_style = tint
  pen.line_width = 2
  for progress in staggered(frame, 2.6) {
    pen.global_alpha = 0.85 * (1.0 - progress)
    pen.begin_path()
    pen.arc(x, y, calf.length(frame) * (0.6 + 1.3 * progress), -0.15, tau / 2.0 + 0.15)
    pen.stroke()
  }

  pen.restore()
}

// An adult's name goes above her back, and the calf's goes under her belly.
pub fn draw_name(pen: Pen, frame: Frame, swimmer: Swimmer) {
  clearance = 0.13 + (12.0 + 14.0 * swimmer.pitch().sin().abs()) / swimmer.length(frame)
  (x, beside) = swimmer.point(frame, 0.05, if swimmer.is_calf { clearance } else { -clearance })
  pen.font = "600 12px system-ui, sans-serif"
  pen.text_align = :center
  pen.text_baseline = :middle
  name = name_of(swimmer.id)
  half_width = pen.measure_text(name).width / 2.0 + 7.0

  // A name that would run off the left edge slides down her side instead.
  middle = max(x, half_width + 2.0)
  y = beside + 1.5 * (middle - x)

  pen.fill_style = "rgb(6 22 40 / 0.66)"
  pen.begin_path()
  pen.round_rect(middle - half_width, y - 9.0, half_width * 2.0, 18, 9)
  pen.fill()
  pen.fill_style = tint_of(swimmer.id)
  pen.fill_text(name, middle, y + 0.5)
}
