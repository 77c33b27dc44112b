import ./clock { time_of_day }
import ./lineage { Lineage }
import ./stories { brine, live_until, live_until_grown, marea, orla, turns_until, unguided_until }

test "orcas come from the third day, at eight times in turn, and carry on from calf to calf" {
  var story = Lineage(), times = List<Text>()
  for _ in 0..50 {
    times.push(story.family.logbook.today.orcas.map(it => time_of_day(it)) else "none")
    story.pass_minutes(minutes_a_day)
  }

  round: List<Text> = ["10:00", "19:00", "04:00", "13:00", "22:00", "07:00", "16:00", "01:00"]
  expect times[..2] == ["none", "none"] and times[2..] == List.filled_by(48, i => round[i % 8])
}

fn depths(story: Lineage) -> List<Int> { story.family.whales.map(whale => Int(whale.body.depth)) }

test "when orcas find everyone deep, only bold Orla turns back" {
  var story = unguided_until(4, "19:00")
  expect depths(story)[orla] == 960 and depths(story).all(depth => depth > 60)
  live_until(edit story, 4, "19:05")
  expect depths(story)[..2] == [560, 1360]
  live_until(edit story, 4, "19:20")
  expect depths(story)[orla] == 0
  expect story.family.whales[marea..].all(
    whale => whale.choice.task == :dive and whale.body.depth > 60
  )
}

test "a steady guard puts off a suggested dive until the orcas leave, and a timid whale doesn't" {
  var story = unguided_until(3, "10:30")
  for id in [marea, brine] { story.suggest(id, 1, :dive) }
  live_until(edit story, 3, "10:35")
  expect (depths(story)[brine], depths(story)[marea]) == (400, 0)
  live_until(edit story, 3, "11:35")
  expect depths(story)[marea] == 400
}

test "the calf stays up from half an hour before a visit until it's over" {
  var story = turns_until(3, "09:30")
  for _ in 0..=120 {
    expect story.family.calf.body.depth == 0
    _ = story.pass_minute()
  }

  expect time_of_day(story.family.minute()) == "11:31"
  expect story.family.calf.body.depth == 26 and story.family.companion == marea
}

test "a bold sitter who is too hungry leaves, orcas or not" {
  var story = turns_until(4, "06:00")
  story.suggest(orla, 4, :babysit)
  live_until(edit story, 4, "19:05")
  expect depths(story)[orla] == 80 and story.family.whales[orla].choice.reason == :urgent_need
}

// Her frightened minutes on each of her five days.
fn frights_by_day(edit story: Lineage) -> List<Int> {
  live_until_grown(edit story)
  story.raised[story.raised.size - 1].days.map(day => day.minutes_frightened())
}

test "left to themselves, they seldom make a ring in time" {
  var story = Lineage()
  expect frights_by_day(edit story) == [0, 0, 0, 38, 1]
  expect frights_by_day(edit story) == [36, 0, 22, 41, 35]
}

test "taking turns doesn't make a ring either" {
  var story = turns_until(3, "06:00")
  expect frights_by_day(edit story) == [0, 0, 0, 8, 45]
}

expect [209, 210, 329, 330].map(minute => are_near(240, minute)) == [false, true, true, false]
expect [239, 240, 329, 330].map(minute => is_visiting(240, minute)) == [false, true, true, false]
expect not is_visiting(none, 240)
