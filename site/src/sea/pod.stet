// Where the orcas are in the picture. They swim in from the left, circle, and leave to the right.
import math { tau }
import ../rules/logbook { Day }
import ../rules/orcas { minutes_a_visit }
import ./frame { Frame }

const orcas_in_pod = 3
const seconds_a_lap = 16.0

// They're in sight for this long before a visit, and after it.
const minutes_to_cross = 8.0

// How far they've come, from -1 before they're in sight, through 0 as they circle, to 1 once
// they've gone. As with a swimmer, one number follows the rules and the other follows that.
pub data Pod { lead: F64 = -1.0, passage: F64 = -1.0 }

fn passage_in(today: Day) -> F64 {
  arrival = today.orcas else return -1.0
  minutes_off = today.length - today.length.clamp(arrival, arrival + minutes_a_visit)
  (F64(minutes_off) / minutes_to_cross).clamp(-1.0, 1.0)
}

pub fn Pod.follow(edit self, today: Day, seconds: F64, briskness: F64) {
  goal = passage_in(today)

  // They don't swim backward at dawn, or dash across the picture for a visit that was skipped.
  if not (-0.01 <= goal - @lead <= 1.0) { self = Pod { lead: goal, passage: goal } }

  share = 1.0 - (-seconds * briskness).exp()
  @lead += (goal - @lead) * share
  @passage += (@lead - @passage) * share
}

pub data Orca {
  x: F64,
  y: F64,
  length: F64,
  facing: F64,  // She's turned to the right at 1, and to the left at -1.
  pitch: F64,
  distance: F64,  // From 0 on the near side of the circle to 1 on the far side.
}

// The furthest is first. The circle's far side is at the surface, and its near side is below the
// ring, so that they never hide it.
pub fn Pod.orcas(self, frame: Frame) -> List<Orca> {
  if @passage.abs() > 0.99 { return [] }

  whale = frame.whale_length()
  radius = min(2.1 * whale, frame.width / 2.0 - 0.15 * whale)
  middle = frame.width / 2.0 + @passage * (frame.width / 2.0 + radius + whale)
  travel = min(1.0, 5.0 * @passage.abs())
  orcas = List.filled_by(orcas_in_pod, i => {
    angle = tau * (frame.seconds / seconds_a_lap + F64(i) / F64(orcas_in_pod))
    distance = (1.0 - angle.cos()) / 2.0

    // She's foreshortened as she turns, but never so far that she vanishes.
    breadth = (0.35 + 4.0 * angle.cos().abs()).clamp(0.0, 1.0)
    circling = if angle.cos() < 0.0 { -breadth } else { breadth }
    Orca {
      x: middle + radius * angle.sin(),
      y: frame.surface() + whale * (0.03 + 1.95 * (1.0 - distance).pow(1.3)),
      length: whale * (0.8 - 0.2 * distance - 0.25 * distance.powi(6)),
      facing: circling + (1.0 - circling) * travel,
      pitch: -0.5 * angle.sin() * (1.0 - travel),
      distance,
    }
  })

  orcas.sorted_by(orca => orca.y.to_int_clamped())
}
