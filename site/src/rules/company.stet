// Who counts as being with the calf.
import ./body { Depth }
import ./names { WhaleId }
import ./whale { Choice, Whale }

// Meters above or below the calf.
pub const company_range = 60

// A whale who is resting is no company, even though she naps close to the surface.
pub fn is_company(whale: Whale, calf_depth: Depth) -> Bool {
  claim result
    == (whale.choice.task != :rest and calf_depth - 60 <= whale.body.depth <= calf_depth + 60)

  whale.choice.task != :rest and (whale.body.depth - calf_depth).abs() <= company_range
}

// It takes this many adults in her company to keep orcas from frightening her.
pub const smallest_ring = 3

pub fn is_ringed(whales: [Whale], calf_depth: Depth) -> Bool {
  claim result == (whales.count(whale => is_company(whale, calf_depth)) >= 3)

  whales.count(whale => is_company(whale, calf_depth)) >= smallest_ring
}

// When several whales are near, the minute goes to the one who is most plainly there for her.
fn attentiveness(whale: Whale, calf_depth: Depth, was_companion: Bool) -> Int {
  if was_companion and calf_depth > 0 { return 3 }
  if whale.choice.task != :babysit { return 0 }
  if whale.choice.reason is :suggestion | :habit { 2 } else { 1 }
}

// The one who's diving with her is first, then a sitter by suggestion or habit, then a volunteer,
// and last a hunter.
spec fn place_in_line(whale: Whale, calf_depth: Depth, previous: WhaleId?) -> Int {
  if previous == whale.id and calf_depth > 0 { return 1 }
  match whale.choice {
    Choice { task: :babysit, reason: :suggestion | :habit } => 2
    Choice { task: :babysit, .. } => 3
    else => 4
  }
}

// The minute goes to the first in line of those who are with her, and to nobody if none is.
pub spec fn is_due_credit(
  credited: WhaleId?,
  whales: [Whale],
  calf_depth: Depth,
  previous: WhaleId?,
) -> Bool {
  if credited is none {
    return not whales.any(whale => is_company(whale, calf_depth))
  }

  any first in whales {
    credited == first.id and is_company(first, calf_depth) and every other in whales {
      not is_company(other, calf_depth)
        or place_in_line(first, calf_depth, previous) <= place_in_line(other, calf_depth, previous)
    }
  }
}

// Between equals, she stays with the companion that she has, or else goes to the more willing.
pub fn find_companion(whales: [Whale], calf_depth: Depth, previous: WhaleId?) -> WhaleId? {
  claim is_due_credit(result, whales, calf_depth, previous)

  near = whales.filter(whale => is_company(whale, calf_depth))
  best = try near.max_by(whale => {
    was_companion = previous == whale.id
    (attentiveness(whale, calf_depth, was_companion), was_companion, whale.nature.willingness)
  })

  best.id
}
