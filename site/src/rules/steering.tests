// Steers a story at random, and holds it against a plain account after every minute.
import json
import random
import ./clock { Watch, minutes_a_day, watches_a_day }
import ./courage { Courage }
import ./family { Family }
import ./lineage { Lineage, Upbringing }
import ./logbook { Day }
import ./names { WhaleId }
import ./routine { Task }
import ./stories { unguided_for }

// A plain account of one whale's watch, with an entry for each minute that she kept a suggestion.
data Account { kept: List<Task> = [], tried: Task? = none, habit: Task? = none }

fn Account.settle(edit self) {
  var winner: Task? = none, most = 19
  for task in [Task.babysit, :dive, :rest] {
    minutes = @kept.count(it => it == task)
    if minutes > most {
      winner = task
      most = minutes
    }
  }

  @kept.clear()
  if winner is none { return }
  if winner == @tried or winner == @habit {
    @habit = winner
    @tried = none
  } else {
    @tried = winner
  }
}

// What's expected of one adult, by watch, and her minutes with the present calf.
data Record {
  courage: Courage,
  watches: List<Account> = List.filled(watches_a_day, Account {}),
  minutes: Int = 0,
}

data Audit {
  story: Lineage,
  records: List<Record>,
  minutes_alone: Int,
  companions: List<WhaleId?>,  // One for each minute of the present calf's life.
  frights: List<Int>,          // Her age in each minute in which she was frightened.
  diary: List<Upbringing>,     // Each entry as it was first written.
}

fn minute_by_minute(days: [Day]) -> List<WhaleId?> {
  days.flat_map(day => day.spells.flat_map(spell => List.filled(spell.minutes, spell.companion)))
}

fn ages_at_frights(days: [Day]) -> List<Int> {
  var ages = List<Int>()
  for i, day in days {
    ages.extend(day.frights.map(minute => i * minutes_a_day + minute))
  }

  ages
}

// The story must be at a dawn, with nothing suggested so far.
fn Audit.new(take story: Lineage) -> Audit {
  logbook = story.family.logbook
  records = story.family.whales.map(whale => Record {
    courage: whale.courage,
    minutes: logbook.minutes_with(whale.id),
  })

  minutes_alone = logbook.minutes_with(none)
  companions = minute_by_minute(logbook.days)
  frights = ages_at_frights(logbook.days)
  diary = story.raised
  Audit { story, records, minutes_alone, companions, frights, diary }
}

// How many minutes it is since today's orcas arrived, which is negative until they do.
fn Audit.since_arrival(self) -> Int? {
  day = @diary.size * 5 + @companions.size / minutes_a_day + 1
  if day < 3 { return none }
  hour = [10, 19, 4, 13, 22, 7, 16, 1][(day - 3) % 8]
  @companions.size % minutes_a_day - (hour + 18) % 24 * 60
}

// Holds the minute that's being recorded against the rules of a visit.
fn Audit.face_orcas(edit self, family: Family, depths_before: Map<WhaleId, Int>) {
  since = @since_arrival()
  is_visit = since is some(minutes) and 0 <= minutes < 90
  if since is some(minutes) and -30 <= minutes < 90 and depths_before[family.calf.id] == 0 {
    expect family.calf.body.depth == 0
  }

  for whale in family.whales {
    is_up = depths_before[whale.id] == 0
    if is_visit and (whale.courage == :bold or (whale.courage == :steady and is_up)) {
      expect whale.choice.reason == :urgent_need
        or (whale.choice.task == :babysit
          and whale.choice.reason is :guarding | :suggestion | :habit)
    } else {
      expect whale.choice.reason != :guarding
    }
  }

  if not is_visit { return }
  expect depths_before[family.calf.id] == 0
  near = family.whales.count(whale => whale.body.depth <= 60 and whale.choice.task != :rest)
  if near < 3 { @frights.push(@companions.size) }
}

fn depths(family: Family) -> Map<WhaleId, Int> {
  var found = Map.of(family.whales, whale => (whale.id, Int(whale.body.depth)))
  found[family.calf.id] = family.calf.body.depth
  found
}

fn Audit.pass_minute(edit self) {
  depths_before = depths(@story.family)
  watch = @story.family.watch()
  standing = @story.family.whales.map(whale => whale.routine[watch].suggestion)
  if @story.family.logbook.length() == 5 * minutes_a_day - 1 {
    // The eldest may be gone after this minute, so what she does in it is read from a copy.
    var childhood = copy @story.family
    _ = childhood.pass_minute()
    @face_orcas(childhood, depths_before)
    @record(childhood, watch, standing)
    expect @story.pass_minute() == childhood.companion
    @grow_up(childhood)
  } else {
    _ = @story.pass_minute()
    @face_orcas(copy @story.family, depths_before)
    @record(copy @story.family, watch, standing)
  }

  // Nobody jumps, whether she's an adult, a calf, or has just gone from one to the other.
  for id, depth in depths(@story.family) {
    if depths_before.get(id) is some(before) { expect (depth - before).abs() <= 80 }
  }

  @check()
}

fn Audit.record(edit self, family: Family, watch: Watch, standing: [Task?]) {
  @companions.push(family.companion)
  if family.companion is none { @minutes_alone += 1 }
  for i, whale in family.whales {
    if family.companion == whale.id { @records[i].minutes += 1 }
    edit account = @records[i].watches[watch]
    if standing[i] == whale.choice.task { account.kept.push(whale.choice.task) }
    if family.watch() != watch { account.settle() }
  }
}

fn Audit.grow_up(edit self, childhood: Family) {
  var closest = 0
  for i, record in @records {
    if record.minutes > @records[closest].minutes { closest = i }
  }

  entry = @story.raised.last() else panic("she hasn't grown up")
  expect (entry.calf, entry.mentor) == (childhood.calf.id, childhood.whales[closest].id)
  expect (entry.minutes_with_mentor, entry.minutes_alone)
    == (@records[closest].minutes, @minutes_alone)
  expect @records.sum(record => record.minutes) + @minutes_alone == 5 * minutes_a_day
  expect @story.family.whales[4].nature == childhood.whales[closest].nature
  expect entry.days.size == 5 and minute_by_minute(entry.days) == @companions
  expect ages_at_frights(entry.days) == @frights

  var courage = Courage.steady
  if @frights.size <= 15 and @minutes_alone <= 6 * 60 { courage = :bold }
  if @frights.size > 90 or @minutes_alone > 24 * 60 { courage = :timid }
  expect entry.courage == courage and entry.minutes_frightened == @frights.size
  @diary.push(entry)

  var adult = Record { courage }
  if @records.size == 5 { adult.watches = @records.remove(0).watches }
  @records.push(adult)
  for edit record in @records { record.minutes = 0 }
  @minutes_alone = 0
  @companions.clear()
  @frights.clear()
}

fn Audit.check(self) {
  family = @story.family
  expect family.whales.size == @records.size
  for i, whale in family.whales {
    expect whale.courage == @records[i].courage
    for watch, account in @records[i].watches {
      expect (whale.routine[watch].tried, whale.routine[watch].habit)
        == (account.tried, account.habit)
    }
  }

  expect family.logbook.minutes_frightened() == @frights.size
  depth = family.calf.body.depth
  expect depth == 0 or family.find(family.companion)?.body.depth == depth
}

// A family of four has nobody in the last place, so there it stands for the eldest.
type Place = Int where 0 <= it < 5
type Pause = Int where 0 <= it <= 60
type Move = suggest_now(Place, Task?) | plan(Place, Watch, Task?) | repeat | reload

fn Audit.make(edit self, move: Move) {
  ids = @story.family.whales.map(whale => whale.id)
  match move {
    :suggest_now(place, task) => @story.suggest(ids[place % ids.size], @story.family.watch(), task)
    :plan(place, watch, task) => @story.suggest(ids[place % ids.size], watch, task)
    :repeat => @story.family.repeat_tried()
    :reload => @story = json.decode<Lineage>(json.encode(@story))
  }
}

type Moves = List<(Move, Pause)>

// Each day's moves start at its dawn, or as soon after as the day before allows.
fn steer(take story: Lineage, days: [Moves]) -> Lineage {
  var audit = Audit(story), minutes = 0
  for day, moves in days {
    for (move, pause) in moves {
      audit.make(move)
      for _ in 0..pause { audit.pass_minute() }
      minutes += pause
    }

    while minutes < (day + 1) * minutes_a_day {
      audit.pass_minute()
      minutes += 1
    }
  }

  expect audit.story.raised == audit.diary
  audit.story
}

test "however the player steers, each watch teaches the suggestion that was most kept in it" (
  days: [Moves; 3],
) {
  _ = steer(Lineage(), days)
}

test "steering holds up while four adults become five" (days: [Moves; 3]) {
  expect steer(unguided_for(days: 3), days).family.whales.size == 5
}

test "steering holds up while the eldest of five gives way" (days: [Moves; 3]) {
  expect steer(unguided_for(days: 8), days).raised[1].departed == 0
}

// Drawn moves seldom fill a day, so this changes every whale's suggestion every half hour or so.
test "restless steering holds up over three childhoods" (seed: u8) {
  var rng = random.new(seed), moves: Moves = []
  for _ in 0..16 * minutes_a_day / 6 {
    moves.push((:suggest_now(rng.below(5), Task.all.get(rng.below(4))), 6))
  }

  expect steer(Lineage(), [moves]).raised.size == 3
}
