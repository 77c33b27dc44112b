// How the page puts the family's state into words.
import ./rules/choice { slight_need }
import ./rules/courage { Courage }
import ./rules/family { Family }
import ./rules/lineage { Upbringing }
import ./rules/logbook { Day, Plight }
import ./rules/names { WhaleId, name_of }
import ./rules/routine { Task }
import ./rules/whale { Nature, Percent, Whale }

pub table verb(task: Task) -> Str {
  :babysit => "Babysit"
  :dive    => "Dive"
  :rest    => "Rest"
}

pub table temperament(willingness: Percent) -> Str {
  0..=29  => "reluctant"
  30..=49 => "obliging"
  50..=69 => "patient"
  else    => "devoted"
}

pub fn meters(depth: Int) -> Text { "{depth.with_commas()} m" }

pub fn duration(minutes: Int) -> Text {
  if minutes < 60 { return "{minutes} min" }
  if minutes % 60 == 0 { "{minutes / 60} h" } else { "{minutes / 60} h {minutes % 60} min" }
}

pub fn time_alone(minutes: Int) -> Text {
  if minutes == 0 { "never alone" } else { "alone for {duration(minutes)}" }
}

// This rounds down, so 100% means that she wasn't alone for a single minute.
pub fn share_in_company(minutes_alone: Int, minutes: Int) -> Text {
  require minutes > 0

  "{(minutes - minutes_alone) * 100 / minutes}%"
}

pub fn describe_nature(nature: Nature) -> Text {
  "hunts at {meters(nature.hunting_depth)}, and is {temperament(nature.willingness)} with babies"
}

pub fn describe_courage(courage: Courage, upbringing: Upbringing) -> Text {
  (frightened, alone) =
    (duration(upbringing.minutes_frightened), duration(upbringing.minutes_alone))
  "was frightened for {frightened} and alone for {alone} in all, and grew up {courage.name}"
}

pub fn describe_visit(minutes_frightened: Int) -> Text {
  if minutes_frightened == 0 { return "The ring held." }
  "The orcas frightened her for {duration(minutes_frightened)}."
}

// What a finished day with orcas adds to the sentence about her time alone.
pub fn visit_postscript(day: Day) -> Text {
  if day.orcas is none { "" } else { " {describe_visit(day.minutes_frightened())}" }
}

pub fn companion_name(companion: WhaleId?) -> Text { companion.map(name_of) else "Alone" }

table describe_plight(plight: Plight, is_alone: Bool) -> Str {
  :safe       | _     => "safe in the ring"
  :frightened | false => "frightened"
  :frightened | true  => "alone and frightened"
}

pub fn calf_status(family: Family) -> Text {
  calf = family.calf
  if family.logbook.today.plight() is some(plight) {
    return "{calf.name()} is {describe_plight(plight, family.companion is none)}"
  }

  id = family.companion else return "{calf.name()} is alone"
  if calf.body.depth > 0 {
    "{calf.name()} is diving with {name_of(id)}"
  } else {
    "{calf.name()} is with {name_of(id)}"
  }
}

pub fn status(family: Family, whale: Whale) -> Text {
  "{activity(family, whale)}{motive(family, whale)}.{refusal(family, whale)}"
}

fn activity(family: Family, whale: Whale) -> Text {
  if whale.body.must_turn_up() { return "Rising for air" }
  is_up = whale.body.depth == 0
  calf = family.calf.name()
  match whale.choice.task {
    :dive if whale.is_feeding() => "Hunting squid"
    :dive => if is_up { "Breathing up to dive" } else { "Diving" }
    :rest if whale.is_napping() => "Napping upright"
    :rest => if is_up { "Breathing up to nap" } else { "Coming up to nap" }
    :babysit if whale.choice.reason == :guarding => "Guarding {calf}"
    :babysit if family.companion == whale.id => if family.calf.body.depth > 0 {
      "Teaching {calf} to dive"
    } else {
      "Minding {calf}"
    }
    :babysit if not is_up => "Coming up"
    :babysit => if whale.choice.reason == :leisure {
      "Lolling at the surface"
    } else {
      "Standing by"
    }
  }
}

fn motive(family: Family, whale: Whale) -> Text {
  if whale.body.must_turn_up() { return ", whatever anyone says" }
  is_dive = whale.choice.task == :dive
  match whale.choice.reason {
    :suggestion => ", as you suggested"
    :habit => ", out of habit"
    :urgent_need => if is_dive { ", too hungry to wait" } else { ", too tired to wait" }
    :need => if is_dive { ", to ease her hunger" } else { ", to ease her tiredness" }
    :friend => ", following {name_of(whale.friend)}’s lead"
    // She may have chosen to stay just before another sitter did.
    :devotion if family.companion == whale.id => ", since nobody else is"
    :devotion | :leisure | :escorting | :guarding => ""
  }
}

// Says why a suggestion to dive or rest has come to nothing.
fn refusal(family: Family, whale: Whale) -> Text {
  task = whale.routine[family.watch()].suggestion else return ""
  if task == whale.choice.task or whale.need_for(task) >= slight_need { return "" }
  match task {
    :dive => " Too full to dive."
    :rest => " Not sleepy."
    :babysit => ""
  }
}

expect [0, 59, 60, 135].map(duration) == ["0 min", "59 min", "1 h", "2 h 15 min"]
expect [0, 1, 75].map(time_alone) == ["never alone", "alone for 1 min", "alone for 1 h 15 min"]
expect [0, 1, 720].map(alone => share_in_company(alone, 1440)) == ["100%", "99%", "50%"]
