const square = Frame { width: 800.0, height: 800.0 }

fn settled(family: Family, from: [Swimmer]) -> List<Swimmer> { follow(from, family, 10.0, 6.0) }

test "the sleeper is upright, the hunter is at the bottom, and the diver is head down" {
  [orla, brine, marea, tansy, _] = settled(Family(), []) else panic("there are five whales")
  expect orla.pitch() == -pi / 2.0 and marea.pitch() > 1.0 and tansy.pitch() == 0.0
  expect brine.center(square).1.is_near(square.y_at(1.0), 3.0) and brine.gape() == 1.0
  expect tansy.center(square).1.is_near(square.surface() + 14.0, 3.0)
}

test "the calf swims beside her companion, and stays where she's left" {
  var family = Family()
  var swimmers = settled(family, [])
  for _ in 0..1440 {
    left_at = swimmers[4].pose.across
    companion = family.pass_minute()
    swimmers = settled(family, swimmers)
    expected = companion.map(id => swimmers[id].pose.across - 0.035) else left_at
    expect swimmers[4].pose.across.is_near(expected, 0.0001)
  }
}
