// The whole family. Its parts have what happens to it in a minute, and what it can be asked.
import json { Json }
import ./body { Depth, is_honest_minute }
import ./calf { Calf, calf_lungs, is_due_to_dive }
import ./choice { Fondness, Surroundings, choose, is_called_to_guard, is_pressed }
import ./clock { Minute, Watch, minutes_a_day, minutes_a_watch, watch_at, watches_a_day }
import ./company { find_companion, is_company, is_due_credit, is_ringed }
import ./founders { founders }
import ./logbook { Logbook, Plight }
import ./names { WhaleId, first_calf }
import ./orcas { are_near, arrival_after, family_day, is_timetabled, is_visiting }
import ./routine { Routine, Slot, Task, closed, noted }
import ./whale { Choice, Whale, has_pursued_task }

part family/minute, family/minute_specs, family/suggestions, family/suggestion_specs

pub const largest_family = 5

// A whale grows one point fonder of the calf for each such stretch in her company.
const minutes_to_grow_fonder = 90

pub type Kin = grandmother | mother | aunt

pub type Family {
  pub readonly whales: List<Whale>,  // The eldest is first.
  pub readonly calf: Calf,
  pub readonly companion: WhaleId?,
  pub readonly logbook: Logbook,
}
  claim 4 <= @whales.size <= largest_family
  claim is_in_birth_order(@whales, @calf.id)
  claim every whale in @whales { @calf.body.lungs <= calf_lungs <= whale.body.lungs }
  // The calf is never alone under water.
  claim @calf.body.depth == 0
    or @whales.any(whale => @companion == whale.id and is_escort(whale, @calf))
  // She's at the surface throughout a visit, since her air can't stretch a dive into one.
  claim if @calf.body.depth > 0 and @logbook.today.orcas is some(arrival) {
    @logbook.today.length + @calf.body.breath <= arrival or @logbook.today.length >= arrival + 90
  }

// No two whales share a number, so a minute or a suggestion can only belong to one.
fn is_in_birth_order(whales: [Whale], calf_id: WhaleId) -> Bool {
  every later, whale in whales {
    whale.id < calf_id and every earlier in 0..later { whales[earlier].id < whale.id }
  }
}

// She's at the calf's side, with enough air to stay there until the calf turns up.
fn is_escort(whale: Whale, calf: Calf) -> Bool {
  whale.choice.task == :babysit
    and whale.body.depth == calf.body.depth
    and whale.body.breath >= calf.body.breath
}

pub Family is Json

pub fn Family.new() -> Family { Family.with_newborn(founders(), first_calf) }

// The baby starts out beside the youngest adult.
pub fn Family.with_newborn(take whales: List<Whale>, calf_id: WhaleId) -> Family {
  require 4 <= whales.size <= largest_family
  proved require is_in_birth_order(whales, calf_id)
  proved require every whale in whales { whale.body.lungs >= calf_lungs }

  companion = whales[whales.size - 1].id
  Family { whales, calf: Calf(calf_id), companion, logbook: Logbook(arrival_after(calf_id, 0)) }
}

pub fn Family.minute(self) -> Minute {
  claim result == @logbook.length() % 1440

  @logbook.today.length
}

pub fn Family.watch(self) -> Watch { watch_at(@minute()) }

// The whales act on the first of these, which is about the coming minute. The page shows the
// second, which is about the one that has just passed.
fn Family.are_orcas_here(self) -> Bool { is_visiting(@logbook.today.orcas, @minute()) }
pub fn Family.were_orcas_here(self) -> Bool { @logbook.today.plight() is not none }

pub fn Family.find(self, id: WhaleId?) -> Whale? { @whales.first_where(whale => id == whale.id) }

// The eldest is the grandmother, and the baby is born to the youngest but one.
pub fn Family.kin_at(self, position: Int) -> Kin {
  if position == 0 { :grandmother } else if position == @mother_at() { :mother } else { :aunt }
}

fn Family.mother_at(self) -> Int { @whales.size - 2 }

pub fn Family.fondness(self, id: WhaleId) -> Fondness {
  (@logbook.minutes_with(id) / minutes_to_grow_fonder).clamp(0, 20)
}

pub fn Family.count_habits(self) -> Int {
  @whales.sum(whale => whale.routine.count(slot => slot.habit is not none))
}
