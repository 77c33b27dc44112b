// Today's plan. Each whale has a lane that shows her coming dives and naps, with a button for each
// watch.
import ../game
import ../rules/body { deepest_dive }
import ../rules/clock { Watch, time_of_day, watch_start, watches_a_day }
import ../rules/orcas { Arrival, minutes_a_visit }
import ../rules/routine { Slot, Task }
import ../rules/whale { Whale }
import ../tints { tint_of }
import ../words
import ./ribbon { ReadableRibbon, Ribbon, percent_of_day }
import ./tasks { TaskIcon }

// A nap is too shallow to see in a lane, so it's drawn as a pale bar of this depth.
const nap_mark = 220

pub view Plan() {
  <section
    class="plan"
    aria-label="Today’s watches"
    style.--now="{percent_of_day(game.family.minute())}%"
  >
    <div class="hours" aria-hidden="true">
      for watch in 0..watches_a_day { <span>{watch_start(watch)}</span> }
    </div>
    <div class="lane" style.--tint={tint_of(game.family.calf.id)}>
      <b>{game.family.calf.name()}</b>
      <div class="track calf">
        <VisitBand/>
        <ReadableRibbon
          day={game.forecast.day}
          id="today"
          class="expected"
          aria-label="Her company today"
        />
        <Ribbon day={game.family.logbook.today} class="so-far"/>
        <Frights/>
      </div>
    </div>
    for position, whale in game.family.whales key whale.id {
      <Lane whale={whale} position={position}/>
    }
    <PlanFooter/>
  </section>
}

view VisitBand() {
  if game.forecast.day.orcas is some(arrival) {
    <span
      class="visit"
      style.left="{percent_of_day(arrival)}%"
      style.width="{percent_of_day(minutes_a_visit)}%"
    ></span>
  }
}

// These go under her ribbon, since she can be frightened with a companion or without.
view Frights() {
  for i, fright in game.forecast.frights() key i {
    <span
      class="fright"
      role="img"
      aria-label="Frightened for {words.duration(fright.minutes)} from {time_of_day(fright.start)}"
      style.left="{percent_of_day(fright.start)}%"
      style.width="{percent_of_day(fright.minutes)}%"
    ></span>
  }
}

view Lane(whale: Whale, position: Int) {
  live coming = game.forecast.whales.get(position) else []
  live dives = profile(game.forecast.from, @coming.map(it => it.depth))
  live naps =
    profile(game.forecast.from, @coming.map(it => if it.is_napping { nap_mark } else { 0 }))

  <div class="lane" style.--tint={tint_of(whale.id)}>
    <b>{whale.name()}</b>
    <div class="track">
      <VisitBand/>
      <svg viewBox="0 0 1440 {deepest_dive + 100}" preserveAspectRatio="none" aria-hidden="true">
        <polygon class="dives" points={@dives}/>
        <polygon class="naps" points={@naps}/>
      </svg>
      for watch in 0..watches_a_day { <Cell whale={whale} watch={watch}/> }
    </div>
  </div>
}

// The corners of a shape that hangs from the surface, as wide as each dive and as deep.
fn profile(from: Int, depths: [Int]) -> Text {
  var points = "{from},0"
  for i, depth in depths {
    if depths.get(i - 1) != depth or depths.get(i + 1) != depth {
      points.add(" {from + i + 1},{depth}")
    }
  }

  points + " 1440,0"
}

view Cell(whale: Whale, watch: Watch) {
  live slot = whale.routine[watch]

  <button
    class="plain"
    aria-label="{whale.name()} at {watch_start(watch)}: {describe(@slot)}"
    data-tip={describe(@slot)}
    disabled={watch < game.family.watch()}
    on.click={game.suggest(whale.id, watch, next_task(@slot.suggestion))}
  >
    if @slot.suggestion is some(task) {
      <span class="mark suggested"><TaskIcon task={task}/></span>
    } else if @slot.tried is some(task) {
      <span class="mark tried"><TaskIcon task={task}/></span>
    }
    if @slot.habit is some(task) { <span class="mark habit"><TaskIcon task={task}/></span> }
  </button>
}

// Each press moves on to the next suggestion, and the last one clears it.
fn next_task(task: Task?) -> Task? { Task.all.get(task.map(it => Int(it) + 1) else 0) }

fn describe(slot: Slot) -> Text {
  var parts = List<Text>()
  if slot.suggestion is some(task) { parts.push("{words.verb(task)} suggested") }
  if slot.tried is some(task) { parts.push("{words.verb(task)} tried once") }
  if slot.habit is some(task) { parts.push("{words.verb(task)} by habit") }
  if parts.is_empty() { "Her own choice" } else { parts.join(", ") }
}

// The forecast in words, and the key to the plan's marks.
view PlanFooter() {
  live now = game.family.minute()
  live to_come = game.forecast.day.minutes_alone() - game.family.logbook.today.minutes_alone()

  <footer>
    if game.forecast.next_stretch_alone(@now) is some(next) {
      <p class="forecast lonely">
        "As things stand, she’ll be alone for {words.duration(@to_come)} before dawn, "
        if next.start == @now { "starting now." } else { "starting at {time_of_day(next.start)}." }
      </p>
    } else {
      <p class="forecast">"As things stand, she’ll have company until dawn."</p>
    }
    if game.forecast.day.orcas is some(arrival) { <VisitForecast arrival={arrival}/> }
    <p class="key">
      if game.family.count_repeatable() > 0 {
        <button class="link hint" on.click={game.repeat_tried()}>
          "Repeat what was tried once"
        </button>
      } else {
        <span class="hint">"Press a watch to plan it."</span>
      }
      <span class="mark suggested"></span> "suggested"
      <span class="mark tried"></span> "tried once"
      <span class="mark habit"></span> "habit"
    </p>
    if game.forecast.day.orcas is not none {
      <p class="key">
        <span class="mark of-visit"></span> "orcas"
        <span class="mark of-fright"></span> "frightened"
      </p>
    }
  </footer>
}

view VisitForecast(arrival: Arrival) {
  live minutes = game.forecast.day.minutes_frightened()
  live were_orcas_here = game.family.were_orcas_here()
  live is_fright_over = @minutes > 0 and game.family.logbook.today.minutes_frightened() == @minutes
  live prospect = if @minutes == 0 {
    "the ring will hold"
  } else if @is_fright_over {
    "the ring will hold from now on"
  } else if @were_orcas_here {
    "she’ll be frightened for {words.duration(@minutes)} in all"
  } else {
    "she’ll be frightened for {words.duration(@minutes)}"
  }

  <p class="orcas" class.frightening={@minutes > 0 and not (@were_orcas_here and @is_fright_over)}>
    if game.family.minute() <= arrival {
      "Orcas come at {time_of_day(arrival)}. As things stand, {@prospect}."
    } else if @were_orcas_here {
      "Orcas are here until {time_of_day(arrival + minutes_a_visit)}. As things stand, {@prospect}."
    } else {
      {words.describe_visit(@minutes)}
    }
  </p>
}
