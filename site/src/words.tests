import random
import ./rules/lineage { Lineage }

test "however they're steered, only the calf's companion says that nobody else is with her" (
  seed: u8,
) {
  var rng = random.new(seed), story = Lineage(), times_said = 0
  for _ in 0..7 * 1440 {
    if rng.below(120) == 0 {
      id = story.family.whales[rng.below(story.family.whales.size)].id
      story.suggest(id, story.family.watch(), Task.all.get(rng.below(4)))
    }

    _ = story.pass_minute()
    for whale in story.family.whales {
      if status(story.family, whale).contains("nobody else") {
        expect story.family.companion == whale.id
        times_said += 1
      }
    }
  }

  expect times_said > 0
}
