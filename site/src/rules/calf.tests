import ./whale { HuntingDepth, Nature }

fn reach_after(minutes: Int, hunting_depth: HuntingDepth) -> Int {
  teacher = Whale { id: 0, nature: Nature { hunting_depth, willingness: 50 }, friend: 1 }
  var calf = Calf(4)
  for age in 0..minutes { calf.act(teacher, age) }
  calf.reach
}

test "each practice dive goes a little deeper, and more so with a deep hunter" {
  expect reach_after(19, 1400) == 80
  expect (reach_after(35, 800), reach_after(35, 1400)) == (84, 87)
  expect (reach_after(110, 800), reach_after(110, 1400)) == (88, 94)
}

test "no amount of practice takes her down to the squid" { expect reach_after(20_000, 1400) == 640 }

test "she gives up a dive when her teacher has gone" {
  teacher = Whale { id: 0, nature: Nature { hunting_depth: 900, willingness: 50 }, friend: 1 }
  var calf = Calf(4)
  for age in 0..20 { calf.act(teacher, age) }
  expect calf.is_practicing() and calf.body.depth == 8
  calf.act(none, 20)
  expect not calf.is_practicing() and calf.body.depth == 0
}
