import ./routine { Task }
import ./whale { Choice, Nature, Percent, Reason }

fn adult(id: WhaleId, task: Task, reason: Reason, willingness: Percent = 50) -> Whale {
  nature = Nature { hunting_depth: 1000, willingness }
  Whale { id, nature, friend: 0, choice: Choice { task, reason } }
}

test "a sleeper or a distant whale is no company" {
  expect find_companion([adult(0, :rest, :need)], 0, 0) is none
  expect find_companion([adult(0, :babysit, :habit)], 61, 0) is none
  expect find_companion([adult(0, :babysit, :habit)], 60, none) == 0
}

test "a hunter who is catching her breath counts, but a babysitter comes first" {
  hunter = adult(0, :dive, :need)
  idler = adult(1, :babysit, :leisure)
  expect find_companion([hunter], 0, none) == 0
  expect find_companion([hunter, idler], 0, 0) == 1
  expect find_companion([hunter, idler, adult(2, :babysit, :suggestion)], 0, 1) == 2
}

test "between equals she stays put, or else picks the more willing" {
  whales = [adult(0, :babysit, :leisure), adult(1, :babysit, :leisure, willingness: 90)]
  expect find_companion(whales, 0, 0) == 0
  expect find_companion(whales, 0, none) == 1
}

test "she doesn't change companions in the middle of a practice dive" {
  whales = [adult(0, :babysit, :leisure), adult(1, :babysit, :suggestion)]
  expect find_companion(whales, 40, 0) == 0
}

test "a guard ranks as a volunteer" {
  guard = adult(0, :babysit, :guarding)
  expect find_companion([guard, adult(1, :babysit, :habit)], 0, 0) == 1
  expect find_companion([guard, adult(1, :babysit, :leisure)], 0, 1) == 1
  expect find_companion([guard, adult(1, :dive, :need)], 0, 1) == 0
}
