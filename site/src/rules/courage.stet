// How a whale faces orcas, and how her childhood decides it.
import json { Json }

pub type Courage = timid | steady | bold
pub Courage is Json

// The most minutes of each that a childhood can have had.
pub data Limits { frightened: Int, alone: Int }

pub const limits_of_bold = Limits { frightened: 15, alone: 6 * 60 }
pub const limits_of_steady = Limits { frightened: 90, alone: 24 * 60 }

pub fn courage_from(minutes_frightened: Int, minutes_alone: Int) -> Courage {
  claim (result == :bold) == (minutes_frightened <= 15 and minutes_alone <= 360)
  claim (result == :timid) == (minutes_frightened > 90 or minutes_alone > 1440)

  for (courage, most) in [(Courage.bold, limits_of_bold), (Courage.steady, limits_of_steady)] {
    if minutes_frightened <= most.frightened and minutes_alone <= most.alone { return courage }
  }

  :timid
}

// Keeping her from a fright, or from being alone, never costs her courage.
pub proof fn care_never_makes_her_more_timid(less: (Int, Int), more: (Int, Int)) {
  claim if less.0 <= more.0 and less.1 <= more.1 {
    Int(courage_from(less.0, less.1)) >= Int(courage_from(more.0, more.1))
  }
}

expect [courage_from(15, 360), courage_from(16, 360), courage_from(15, 361)]
  == [:bold, :steady, :steady]

expect [courage_from(90, 1440), courage_from(91, 1440), courage_from(90, 1441)]
  == [:steady, :timid, :timid]
