// Where each whale is in the picture. The rules move her once a minute, and a swimmer glides after.
import math { pi }
import ../rules/company { is_company }
import ../rules/family { Family }
import ../rules/names { WhaleId }
import ../rules/whale { Whale }
import ./frame { Frame, across_lanes, level_of }

const diving_pitch = 1.05

// How a whale should look, if she had all the time in the world to get there.
data Pose {
  across: F64,  // From 0 at the left to 1 at the right.
  level: F64,
  pitch: F64 = 0.0,     // In radians, with the head down above 0.
  effort: F64 = 0.5,    // How hard her tail beats, from 0 to 1.
  gape: F64 = 0.0,      // How far her jaw is open.
  facing: F64 = 1.0,    // She's turned to the right at 1, and to the left at -1.
  gathered: F64 = 0.0,  // She's in her lane at 0, and in the ring at 1.
  bearing: F64 = 0.0,   // Her place in the ring, from 0 on the calf's left to pi on her right.
}

Pose is vector

pub type Swimmer {
  pub readonly id: WhaleId,
  pub readonly size: F64,    // As a share of a grown whale's length.
  pub readonly stroke: F64,  // How far her tail is through its beat, in radians.
  pub readonly is_calf: Bool,
  lead: Pose,  // She follows this, and it follows the rules, which smooths out their steps.
  pose: Pose,
}

// She's already in her pose, and each whale's tail begins at a different point in its beat.
fn Swimmer.new(id: WhaleId, size: F64, pose: Pose, is_calf: Bool = false) -> Swimmer {
  Swimmer { id, size, stroke: F64(id) * 2.0, is_calf, lead: pose, pose }
}

pub fn Swimmer.pitch(self) -> F64 { @pose.pitch }
pub fn Swimmer.facing(self) -> F64 { @pose.facing }
pub fn Swimmer.effort(self) -> F64 { @pose.effort }
pub fn Swimmer.gape(self) -> F64 { @pose.gape }

pub fn Swimmer.length(self, frame: Frame) -> F64 { @size * frame.whale_length() }

// The middle of her body.
pub fn Swimmer.center(self, frame: Frame) -> (F64, F64) {
  ((x, y), (ring_x, ring_y)) = (@place_in_lane(frame), @place_in_ring(frame))
  (x + (ring_x - x) * @pose.gathered, y + (ring_y - y) * @pose.gathered)
}

// Near the surface she hangs below her depth, so as not to stick out of the water, and the calf
// keeps to the underside of her companion. On a phone a whale is longer than her lane is wide, so
// she also keeps clear of the edges.
fn Swimmer.place_in_lane(self, frame: Frame) -> (F64, F64) {
  length = @length(frame)
  hang = (0.072 + 0.4 * @pose.pitch.sin().abs()) * (1.0 - @pose.level).powi(4)
  beneath = if @is_calf { length / @size * 0.17 } else { 0.0 }
  bob = 0.012 * (frame.seconds * 0.9 + F64(@id)).sin()
  x = frame.width * @pose.across - beneath * @pose.pitch.sin()
  margin = min(0.55 * length, frame.width / 2.0)
  (
    x.clamp(margin, frame.width - margin),
    frame.y_at(@pose.level) + length * (hang + bob) + beneath * @pose.pitch.cos(),
  )
}

// Seen from the side, the ring is a fan under the surface, with room for the calf at its hub.
fn Swimmer.place_in_ring(self, frame: Frame) -> (F64, F64) {
  (x, y) = frame.hub()
  sway = 0.015 * (frame.seconds * 0.9 + F64(@id)).sin()
  reach = frame.whale_length() * (0.4 + sway) + @length(frame) / 2.0
  (x - reach * @pose.bearing.cos(), y + reach * @pose.bearing.sin())
}

// A point on her body, in body lengths ahead of her middle and below it.
pub fn Swimmer.point(self, frame: Frame, ahead: F64, below: F64) -> (F64, F64) {
  ((x, y), length) = (@center(frame), @length(frame))
  (cos, sin) = (@pose.pitch.cos(), @pose.pitch.sin())
  (
    x + length * @pose.facing * (ahead * cos - below * sin),
    y + length * (ahead * sin + below * cos),
  )
}

// The grown whale at a point in the picture, with some room to spare for a finger.
pub fn adult_at(swimmers: [Swimmer], frame: Frame, x: F64, y: F64) -> WhaleId? {
  adults = swimmers.filter(swimmer => not swimmer.is_calf)
  nearest = try adults.min_by(swimmer => swimmer.distance_to(frame, x, y))
  if nearest.distance_to(frame, x, y) < 16.0 + 0.14 * nearest.length(frame) {
    nearest.id
  } else {
    none
  }
}

// This is measured from her spine.
fn Swimmer.distance_to(self, frame: Frame, x: F64, y: F64) -> F64 {
  (center_x, center_y) = @center(frame)
  ahead = ((x - center_x) * @pose.facing * @pose.pitch.cos() + (y - center_y) * @pose.pitch.sin())
    / @length(frame)
  (spine_x, spine_y) = @point(frame, ahead.clamp(-0.4, 0.4), 0.0)
  (x - spine_x).hypot(y - spine_y)
}

// An adult keeps to the middle of her lane, and the calf crosses between them.
fn lane(family: Family, position: Int) -> F64 {
  across_lanes(F64(position) + 0.5, F64(family.whales.size))
}

// The ring is in the order of the lanes, so nobody crosses another to join it. Its two ends lie a
// little above the calf, with their backs at the surface.
fn bearing(family: Family, position: Int) -> F64 {
  -0.12 + (pi + 0.24) * F64(position) / F64(family.whales.size - 1)
}

fn head_inward(pose: Pose) -> Pose {
  is_on_left = pose.bearing < pi / 2.0 + 0.01
  Pose {
    ..pose,
    gathered: 1.0,
    facing: if is_on_left { 1.0 } else { -1.0 },
    pitch: if is_on_left { -pose.bearing } else { pose.bearing - pi },
  }
}

fn adult_pose(family: Family, position: Int) -> Pose {
  whale = family.whales[position]
  still = Pose {
    across: lane(family, position),
    level: level_of(whale.body.depth),
    bearing: bearing(family, position),
  }

  if family.were_orcas_here() and is_company(whale, family.calf.body.depth) {
    return head_inward(still)
  }

  if whale.body.depth == 0 { return still }
  if whale.is_napping() { return Pose { ..still, pitch: -pi / 2.0, effort: 0.04 } }
  if whale.is_feeding() { return Pose { ..still, pitch: 0.12, effort: 0.8, gape: 1.0 } }
  pitch = if is_heading_down(family, whale) { diving_pitch } else { -diving_pitch }
  Pose { ..still, pitch, effort: 1.0 }
}

fn is_heading_down(family: Family, whale: Whale) -> Bool {
  if whale.body.must_turn_up() { return false }
  whale.choice.task == :dive or (family.companion == whale.id and family.calf.is_practicing())
}

// A calf who is alone stays where she was left, unless orcas are there.
fn calf_pose(family: Family, left_at: F64) -> Pose {
  if family.were_orcas_here() { return Pose { across: 0.5, level: 0.0, effort: 0.9 } }

  calf = family.calf
  position = family.whales.find_where(whale => family.companion == whale.id)
  across = position.map(it => lane(family, it) - 0.035) else left_at
  pitch = if calf.body.depth == 0 {
    0.0
  } else if calf.is_practicing() {
    diving_pitch
  } else {
    -diving_pitch
  }

  Pose { across, level: level_of(calf.body.depth), pitch, effort: 0.9 }
}

// Moves the picture on by some seconds. The result has the adults in order, and then the calf.
// `briskness` is how quickly they catch up with the rules, per second.
pub fn follow(swimmers: [Swimmer], family: Family, seconds: F64, briskness: F64) -> List<Swimmer> {
  share = 1.0 - (-seconds * briskness).exp()
  var goals = List<Swimmer>()
  for position, whale in family.whales {
    goals.push(Swimmer(whale.id, 1.06 - 0.035 * F64(position), adult_pose(family, position)))
  }

  left_at = swimmers.first_where(it => it.id == family.calf.id)?.lead.across else 0.5
  size = 0.42 + 0.055 * F64(family.logbook.length()) / 1440.0
  goals.push(Swimmer(family.calf.id, size, calf_pose(family, left_at), is_calf: true))
  goals.map(goal => glide(swimmers, goal, share, seconds))
}

// Takes a whale some share of the way to her goal. One who's new to the picture begins there.
fn glide(swimmers: [Swimmer], goal: Swimmer, share: F64, seconds: F64) -> Swimmer {
  before = swimmers.first_where(it => it.id == goal.id) else return goal
  lead = before.lead + (goal.pose - before.lead) * share
  pose = before.pose + (lead - before.pose) * share
  Swimmer {
    ..goal,
    size: before.size + (goal.size - before.size) * share,
    stroke: before.stroke + seconds * (0.8 + 2.2 * pose.effort) / goal.size.sqrt(),
    lead,
    pose,
  }
}
