import ../rules/stories { live_until, unguided_until }

const square = Frame { width: 800.0, height: 800.0 }

test "they swim in from the left, circle for the whole visit, and leave to the right" {
  var story = unguided_until(4, "06:00"), pod = Pod {}
  for (time, passage) in [
    ("18:52", -1.0), ("18:56", -0.5), ("19:00", 0.0), ("20:30", 0.0), ("20:34", 0.5),
    ("20:38", 1.0),
  ] {
    live_until(edit story, 4, time)
    pod.follow(story.family.logbook.today, 10.0, 6.0)
    orcas = pod.orcas(square)
    expect pod.passage.is_near(passage, 0.001)
    expect orcas.size == (if passage.abs() == 1.0 { 0 } else { 3 })
    if passage != 0.0 {
      expect orcas.all(orca => orca.facing == 1.0 and (orca.x > 400.0) == (passage > 0.0))
    }
  }
}

test "as they circle they go right round the calf, and stay in the picture" {
  (width, height) = each((320.0, 440.0), (760.0, 800.0), (1000.0, 440.0))
  var sides = Set<(Bool, Bool)>()
  for second in 0..16 {
    frame = Frame { width, height, seconds: F64(second) }
    for orca in (Pod { lead: 0.0, passage: 0.0 }).orcas(frame) {
      expect 0.0 < orca.x < width and frame.surface() < orca.y < height
      sides.add((orca.x < width / 2.0, orca.facing < 0.0))
    }
  }

  expect sides.size == 4
}

test "a skip past the visit, or to dawn, shows no orcas" {
  (from, day, to) = each(("18:00", 4, "22:00"), ("19:30", 5, "06:00"), ("22:00", 5, "06:00"))
  var story = unguided_until(4, from), pod = Pod {}
  pod.follow(story.family.logbook.today, 10.0, 6.0)
  live_until(edit story, day, to)
  for _ in 0..60 {
    pod.follow(story.family.logbook.today, 1.0 / 60.0, 6.0)
    expect pod.orcas(square).is_empty()
  }
}
