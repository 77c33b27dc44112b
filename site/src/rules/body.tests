test "a whale who is always sent down turns in time, and surfaces with air to spare" {
  var body = Body(55), minutes_at_bottom = 0, minutes = 0
  loop {
    body.swim(1200)
    minutes += 1
    if body.depth == 1200 { minutes_at_bottom += 1 }
    if body.depth == 0 { break }
  }

  expect (minutes, minutes_at_bottom, body.breath) == (52, 23, 3)
}

test "small lungs turn back before the bottom" {
  var body = Body(10), depths = List<Int>()
  for _ in 0..8 {
    body.swim(1400)
    depths.push(body.depth)
  }

  expect depths == [80, 160, 240, 320, 240, 160, 80, 0]
}

test "she fills her lungs before she dives again" {
  var body = Body { depth: 0, breath: 40, lungs: 55 }
  for _ in 0..3 { body.swim(800) }
  expect body.is_ready_to_dive()
  body.swim(800)
  expect body.depth == 80
}

test "no run of orders keeps her under for longer than her lungs last" (
  lungs: Lungs,
  orders: List<(Depth, Speed, u8)>,
) {
  var body = Body(lungs), minutes_under = 0
  for (target, speed, minutes) in orders {
    for _ in 0..minutes {
      body.swim(target, sinking_speed: speed)
      minutes_under = if body.depth == 0 { 0 } else { minutes_under + 1 }
      expect minutes_under <= lungs - spare_breath
    }
  }
}
