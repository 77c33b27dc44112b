// A grown whale: her nature, her needs, and what a minute of each task does to her.
import json { Json }
import ./body { Body, Depth, deepest_dive, is_honest_minute, top_speed }
import ./courage { Courage }
import ./names { WhaleId, name_of }
import ./routine { Routine, Task, empty_routine }

pub const shallowest_squid = 800
pub const nap_depth = 40
pub const adult_lungs = 55

// Hunger and tiredness are counted in hundredths of a percent.
pub const worst_need = 10_000
pub type Need = Int where 0 <= it <= worst_need

const hunger_a_minute = 22
const nursing_hunger_a_minute = 28
const tiredness_a_minute = 11
const rest_a_minute = 90

pub type HuntingDepth = Int where shallowest_squid <= it <= deepest_dive
pub type Percent = Int where 0 <= it <= 100

// What a calf takes after her closest companion. Willingness is how much hunger and tiredness she
// puts up with to mind a baby.
pub data Nature { hunting_depth: HuntingDepth, willingness: Percent }
pub Nature is Json

pub type Reason =
  | suggestion
  | habit
  | urgent_need
  | need
  | friend
  | devotion
  | leisure
  | escorting
  | guarding

pub Reason is Json

pub data Choice { task: Task, reason: Reason }
pub Choice is Json

pub data Whale {
  id: WhaleId,
  nature: Nature,
  friend: WhaleId,  // She likes to dive and nap when this whale does.
  courage: Courage = :steady,
  body: Body = Body(adult_lungs),
  hunger: Need = 0,
  tiredness: Need = 0,
  choice: Choice = Choice { task: :babysit, reason: :leisure },
  routine: Routine = empty_routine(),
}

pub Whale is Json {
  version = 2
  fn upgrade(take old: WhaleV1) -> Whale {
    WhaleV1 { id, nature, friend, body, hunger, tiredness, choice, routine } = take old

    // The first two founders are Orla and Brine.
    courage: Courage = if id == 0 { :bold } else if id == 1 { :timid } else { :steady }
    Whale { id, nature, friend, courage, body, hunger, tiredness, choice, routine }
  }
}

// A whale in an older save, from before there were orcas.
data WhaleV1 {
  id: WhaleId,
  nature: Nature,
  friend: WhaleId,
  body: Body = Body(adult_lungs),
  hunger: Need = 0,
  tiredness: Need = 0,
  choice: Choice = Choice { task: :babysit, reason: :leisure },
  routine: Routine = empty_routine(),
}

pub WhaleV1 is Json

pub fn Whale.name(self) -> Text { name_of(@id) }

pub fn Whale.is_feeding(self) -> Bool {
  @choice.task == :dive and @body.depth == @nature.hunting_depth
}

pub fn Whale.is_napping(self) -> Bool { @choice.task == :rest and @body.depth == nap_depth }

// The need that a task meets. Babysitting meets none.
pub fn Whale.need_for(self, task: Task) -> Need {
  claim if task == :dive { result == @hunger }
  claim if task == :rest { result == @tiredness }
  claim if task == :babysit { result == 0 }

  match task {
    :dive => @hunger
    :rest => @tiredness
    :babysit => 0
  }
}

// If she has air to spare, she swims at full speed for the depth that her task calls for.
// Otherwise she rises, or stays up to breathe.
pub spec fn has_pursued_task(before: Whale, after: Body, minding_depth: Depth) -> Bool {
  body = before.body
  target = match before.choice.task {
    :dive => before.nature.hunting_depth
    :rest => nap_depth
    :babysit => minding_depth
  }

  if body.is_ready_to_dive() or (body.depth > 0 and not body.must_turn_up()) {
    after.depth == target.clamp(body.depth - top_speed, body.depth + top_speed)
  } else {
    after.depth == max(body.depth - top_speed, 0)
  }
}

// Spends a minute on her chosen task. If that's babysitting, she makes for `minding_depth`.
pub fn Whale.act(edit self, minding_depth: Depth, is_nursing: Bool) {
  claim identical(self, Whale { ..old self, body: @body, hunger: @hunger, tiredness: @tiredness })

  claim is_honest_minute(old @body, @body)
  claim has_pursued_task(old self, @body, minding_depth)

  // There's no food above the squid.
  claim if @hunger < old @hunger { @body.depth >= shallowest_squid }

  @body.swim(match @choice.task {
    :dive => @nature.hunting_depth
    :rest => nap_depth
    :babysit => minding_depth
  })

  // A deep hunter has less time at the bottom, but the squid are bigger there.
  eaten = if @is_feeding() { (@nature.hunting_depth - 300) * 3 / 20 } else { 0 }
  burned = if is_nursing { nursing_hunger_a_minute } else { hunger_a_minute }
  @hunger = (@hunger + burned - eaten).clamp(0, worst_need)
  worn = if @is_napping() { -rest_a_minute } else { tiredness_a_minute }
  @tiredness = (@tiredness + worn).clamp(0, worst_need)
}
