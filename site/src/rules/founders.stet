// The family as we first meet it. Orla is asleep, Brine is hunting, Marea is on her way down to
// join her, and Tansy has the calf.
import ./routine { Task }
import ./whale { Choice, Nature, Reason, Whale }

pub fn founders() -> List<Whale> {
  orla = Whale {
    id: 0,
    nature: Nature { hunting_depth: 1200, willingness: 55 },
    friend: 2,
    courage: :bold,
    hunger: 1200,
    tiredness: 5200,
  }

  brine = Whale {
    id: 1,
    nature: Nature { hunting_depth: 1400, willingness: 15 },
    friend: 0,
    courage: :timid,
    hunger: 5200,
    tiredness: 1000,
  }

  marea = Whale {
    id: 2,
    nature: Nature { hunting_depth: 1000, willingness: 45 },
    friend: 1,
    hunger: 4200,
    tiredness: 2500,
  }

  tansy = Whale {
    id: 3,
    nature: Nature { hunting_depth: 800, willingness: 80 },
    friend: 2,
    hunger: 1800,
    tiredness: 1500,
  }

  [
    partway(orla, :rest, :need, 2),
    partway(brine, :dive, :need, 18),
    partway(marea, :dive, :friend, 6),
    partway(tansy, :babysit, :devotion, 0),
  ]
}

fn partway(take whale: Whale, task: Task, reason: Reason, minutes: Int) -> Whale {
  whale.choice = Choice { task, reason }
  for _ in 0..minutes { whale.act(0, false) }
  whale
}
