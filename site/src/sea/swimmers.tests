import ../rules/lineage { Lineage }
import ../rules/stories { coda, unguided_for, unguided_until }

const square = Frame { width: 800.0, height: 800.0 }

fn settled(family: Family, from: [Swimmer]) -> List<Swimmer> { follow(from, family, 10.0, 6.0) }

test "the sleeper is upright, the hunter is at the bottom, and the diver is head down" {
  [orla, brine, marea, tansy, _] = settled(Family(), []) else panic("there are five whales")
  expect orla.pitch() == -pi / 2.0 and marea.pitch() > 1.0 and tansy.pitch() == 0.0
  expect brine.center(square).1.is_near(square.y_at(1.0), 3.0) and brine.gape() == 1.0
  expect tansy.center(square).1.is_near(square.surface() + 14.0, 3.0)
}

test "the calf swims beside her companion, and stays where she's left" {
  var family = Family()
  var swimmers = settled(family, [])
  for _ in 0..1440 {
    left_at = swimmers[4].pose.across
    companion = family.pass_minute()
    swimmers = settled(family, swimmers)
    expected = companion.map(id => swimmers[id].pose.across - 0.035) else left_at
    expect swimmers[4].pose.across.is_near(expected, 0.0001)
  }
}

test "only the baby is drawn as the calf, from the frame in which the last one grows up" {
  before = settled(unguided_until(5, "05:59").family, [])
  after = follow(before, unguided_for(days: 5).family, 1.0 / 60.0, 6.0)
  expect before.filter(it => it.is_calf).map(it => it.id) == [coda]
  expect after.filter(it => it.is_calf).map(it => it.id) == [coda + 1]
}

// From the tips of her flukes to her brow, she's inside the picture.
fn is_in_view(swimmer: Swimmer, frame: Frame) -> Bool {
  [(-0.53, -0.1), (-0.53, 0.1), (0.51, -0.12), (0.51, 0.08)].all(((ahead, below)) => {
    (x, y) = swimmer.point(frame, ahead, below)
    0.0 <= x <= frame.width and 0.0 <= y <= frame.height
  })
}

test "no whale runs off the edge, even on a phone" {
  (width, height) = each((320.0, 440.0), (390.0, 640.0), (760.0, 800.0), (1000.0, 440.0))
  var story = Lineage()
  for minute in 0..7 * 1440 {
    _ = story.pass_minute()
    if minute % 5 != 0 { continue }
    frame = Frame { width, height, adults: F64(story.family.whales.size) }
    expect settled(story.family, []).all(swimmer => is_in_view(swimmer, frame))
  }
}

fn distance(from: (F64, F64), to: (F64, F64)) -> F64 { (from.0 - to.0).hypot(from.1 - to.1) }

test "in a visit her companions gather round her, heads inward, and each can still be picked" {
  (width, height) = each((320.0, 440.0), (760.0, 800.0))
  var story = Lineage(), most_gathered = 0
  for _ in 0..15 * 1440 {
    _ = story.pass_minute()
    family = story.family
    if family.logbook.today.plight() is none { continue }
    frame = Frame { width, height, adults: F64(family.whales.size) }
    swimmers = settled(family, [])
    ring = swimmers.filter(it => it.pose.gathered == 1.0)
    calf = swimmers[family.whales.size].center(frame)
    for i, whale in family.whales {
      swimmer = swimmers[i]
      expect (swimmer.pose.gathered == 1.0)
        == (whale.body.depth <= 60 and whale.choice.task != :rest)
      if swimmer.pose.gathered < 1.0 { continue }

      (head, tail) = (swimmer.point(frame, 0.5, 0.0), swimmer.point(frame, -0.5, 0.0))
      expect distance(head, calf) < 0.45 * frame.whale_length() and is_in_view(swimmer, frame)
      expect distance(tail, calf) > distance(head, calf) + 0.99 * swimmer.length(frame)
      (x, y) = swimmer.point(frame, 0.3, 0.0)
      expect adult_at(ring, frame, x, y) == whale.id
    }

    most_gathered = max(most_gathered, ring.size)
  }

  expect most_gathered == 5
}

test "the ring breaks up when the orcas leave" {
  ring = settled(unguided_until(3, "11:30").family, [])
  after = settled(unguided_until(3, "11:31").family, ring)
  expect ring.count(it => it.pose.gathered == 1.0) >= 3
  expect after.all(it => it.pose.gathered < 0.001 and it.facing() > 0.999)
}
