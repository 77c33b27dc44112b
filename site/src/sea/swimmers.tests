import ../rules/lineage { Lineage }

const square = Frame { width: 800.0, height: 800.0 }

fn settled(family: Family, from: [Swimmer]) -> List<Swimmer> { follow(from, family, 10.0, 6.0) }

test "the sleeper is upright, the hunter is at the bottom, and the diver is head down" {
  [orla, brine, marea, tansy, _] = settled(Family(), []) else panic("there are five whales")
  expect orla.pitch() == -pi / 2.0 and marea.pitch() > 1.0 and tansy.pitch() == 0.0
  expect brine.center(square).1.is_near(square.y_at(1.0), 3.0) and brine.gape() == 1.0
  expect tansy.center(square).1.is_near(square.surface() + 14.0, 3.0)
}

test "the calf swims beside her companion, and stays where she's left" {
  var family = Family()
  var swimmers = settled(family, [])
  for _ in 0..1440 {
    left_at = swimmers[4].pose.across
    companion = family.pass_minute()
    swimmers = settled(family, swimmers)
    expected = companion.map(id => swimmers[id].pose.across - 0.035) else left_at
    expect swimmers[4].pose.across.is_near(expected, 0.0001)
  }
}

// From the tips of her flukes to her brow, she's inside the picture.
fn is_in_view(swimmer: Swimmer, frame: Frame) -> Bool {
  [(-0.53, -0.1), (-0.53, 0.1), (0.51, -0.12), (0.51, 0.08)].all(((ahead, below)) => {
    (x, y) = swimmer.point(frame, ahead, below)
    0.0 <= x <= frame.width and 0.0 <= y <= frame.height
  })
}

test "no whale runs off the edge, even on a phone" {
  (width, height) = each((320.0, 440.0), (390.0, 640.0), (760.0, 800.0), (1000.0, 440.0))
  var story = Lineage()
  for minute in 0..7 * 1440 {
    _ = story.pass_minute()
    if minute % 5 != 0 { continue }
    frame = Frame { width, height, adults: F64(story.family.whales.size) }
    expect settled(story.family, []).all(swimmer => is_in_view(swimmer, frame))
  }
}
