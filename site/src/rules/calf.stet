// The baby, who can only go deeper by practicing with someone.
import json { Json }
import ./body { Body, is_honest_minute }
import ./clock { days_of_childhood, minutes_a_day }
import ./names { WhaleId, name_of }
import ./whale { Whale, shallowest_squid }

const newborn_reach = 80
const furthest_reach = 640
pub const calf_lungs = 30
const minutes_to_sink = 12
const minutes_between_dives = 60

// This is 05:30 on her fifth day. Her lungs bring her up from any earlier dive before she's grown.
const age_to_stay_up = days_of_childhood * minutes_a_day - calf_lungs

pub type Calf {
  pub readonly id: WhaleId,
  pub readonly body: Body,
  pub readonly reach: Int where 0 <= it <= furthest_reach,  // The deepest that she has been.
  goal: Int where 0 <= it <= furthest_reach,                // It's 0 unless she's on her way down.
  minutes_until_dive: Int where 0 <= it <= minutes_between_dives,
}
  // The family's food always lies deeper than she can dive.
  claim @body.depth <= @reach < shallowest_squid
  // A dive's goal is dropped as soon as she turns up.
  claim @goal == 0 or (@body.depth > 0 and not @body.must_turn_up())

pub Calf is Json

pub fn Calf.new(id: WhaleId) -> Calf {
  Calf { id, body: Body(calf_lungs), reach: newborn_reach, goal: 0, minutes_until_dive: 20 }
}

pub fn Calf.name(self) -> Text { name_of(@id) }

pub fn Calf.is_practicing(self) -> Bool { @goal > 0 }

// How far past her best a teacher coaxes her. A deep hunter asks for more.
fn stretch(teacher: Whale) -> Int { teacher.nature.hunting_depth / 200 }

// She's at the surface with full lungs, and her wait between dives is over by the minute's end.
pub spec fn is_due_to_dive(calf: Calf) -> Bool {
  calf.body.is_ready_to_dive() and calf.minutes_until_dive <= 1
}

// Spends a minute. The teacher is her companion, if that whale is free to babysit, and her age is
// in minutes.
pub fn Calf.act(edit self, teacher: read Whale?, age: Int, are_orcas_near: Bool = false) {
  claim @id == old @id and is_honest_minute(old @body, @body)
  claim @reach == max(old @reach, @body.depth)

  // She never goes any deeper by herself.
  claim if teacher is none { @body.depth <= old @body.depth and @reach == old @reach }

  // She only sets out with a teacher who's at the surface, and has full lungs.
  claim if old @body.depth == 0 and @body.depth > 0 {
    teacher is some(adult) and adult.body.is_ready_to_dive()
  }

  // At any age, a dive that's under way goes on down, for as long as she has a teacher.
  claim if teacher is not none and old @goal > old @body.depth { @body.depth > old @body.depth }

  if @body.depth == 0 and @minutes_until_dive > 0 { @minutes_until_dive -= 1 }
  match teacher {
    none => @goal = 0
    some(adult) => if @minutes_until_dive == 0 and @body.is_ready_to_dive() {
      if adult.body.is_ready_to_dive() and age < age_to_stay_up and not are_orcas_near {
        @goal = min(@reach + stretch(adult), furthest_reach)
        @minutes_until_dive = minutes_between_dives
      }
    }
  }

  @body.swim(@goal, sinking_speed: @goal / minutes_to_sink + 1)
  @reach = max(@reach, @body.depth)
  if @body.depth == @goal or @body.must_turn_up() { @goal = 0 }
}
