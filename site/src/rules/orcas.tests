import ./clock { time_of_day }
import ./lineage { Lineage }

test "orcas come from the third day, at eight times in turn, and carry on from calf to calf" {
  var story = Lineage(), times = List<Text>()
  for _ in 0..50 {
    times.push(story.family.logbook.today.orcas.map(it => time_of_day(it)) else "none")
    for _ in 0..minutes_a_day { _ = story.pass_minute() }
  }

  round: List<Text> = ["10:00", "19:00", "04:00", "13:00", "22:00", "07:00", "16:00", "01:00"]
  expect times[..2] == ["none", "none"] and times[2..] == List.filled_by(48, i => round[i % 8])
}

expect [239, 240, 329, 330].map(minute => is_visiting(240, minute)) == [false, true, true, false]
expect not is_visiting(none, 240)
