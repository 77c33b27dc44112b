// Depth and breath. Only this file can move a whale, and it never lets her run out of air, so no
// choice or suggestion that's made elsewhere can drown her.
import json { Json }

pub const deepest_dive = 1400
pub const top_speed = 80  // Meters a minute.

// A whale always surfaces with at least this many minutes of air left.
pub const spare_breath = 2

const breath_regained_a_minute = 6

pub type Depth = Int where 0 <= it <= deepest_dive
pub type Speed = Int where 1 <= it <= top_speed

// How many minutes of air full lungs hold.
pub type Lungs = Int where 10 <= it <= 60

pub type Body { pub readonly depth: Depth, pub readonly breath: Int, pub readonly lungs: Lungs }
  claim @breath <= @lungs
  // Without the spare, her air would still carry her all the way up.
  claim (@breath - spare_breath) * top_speed >= @depth

pub Body is Json

// A whale at the surface, with full lungs.
pub fn Body.new(lungs: Lungs) -> Body { Body { depth: 0, breath: lungs, lungs } }

pub fn Body.minutes_to_surface(self) -> Int { (@depth + top_speed - 1) / top_speed }

// Another minute on the way down would use one minute of air, and add one to the way back.
pub fn Body.must_turn_up(self) -> Bool {
  // She turns just when such a minute would cut into her two spare ones.
  claim result == (@depth > 0 and (@breath - 1 - 2) * top_speed < @depth + top_speed)

  @depth > 0 and @breath - 2 < @minutes_to_surface() + spare_breath
}

pub fn Body.is_ready_to_dive(self) -> Bool { @depth == 0 and @breath == @lungs }

// What every minute does to a whale under water. She went down with full lungs, it costs her air,
// she can't jump, and once she has turned, nothing that she's asked stops her before the surface.
pub spec fn is_honest_minute(before: Body, after: Body) -> Bool {
  (after.depth - before.depth).abs() <= top_speed
    and after.lungs == before.lungs
    and (before.depth > 0 or after.depth == 0 or before.breath == before.lungs)
    and (max(before.depth, after.depth) == 0 or after.breath == before.breath - 1)
    and (not before.must_turn_up()
      or after.depth == 0
      or (after.depth == before.depth - top_speed and after.must_turn_up()))
}

// Swims for one minute toward the target, unless she needs air. She leaves the surface only with
// full lungs, and always rises at her top speed.
pub fn Body.swim(edit self, target: Depth, sinking_speed: Speed = top_speed) {
  claim @lungs == old @lungs and is_honest_minute(old self, self)
  claim @depth <= max(target, old @depth)

  // She could surface with two minutes of air left, and up there she gets her breath back.
  claim (@breath - 2) * top_speed >= @depth
  claim if max(old @depth, @depth) == 0 { @breath > old @breath or @breath == @lungs }

  // With air to spare, she does go where she wants.
  claim if old @is_ready_to_dive() or (old @depth > 0 and not old @must_turn_up()) {
    @depth == target.clamp(old @depth - top_speed, old @depth + sinking_speed)
  }

  if @depth == 0 and (target == 0 or @breath < @lungs) {
    @breath = min(@lungs, @breath + breath_regained_a_minute)
    return
  }

  goal = if @must_turn_up() { 0 } else { target }
  @depth = goal.clamp(@depth - top_speed, @depth + sinking_speed)
  @breath -= 1
}
