// The card that welcomes the player, and that sums up each day and each childhood.
import icons { Icon }
import ./game
import ./panel/ribbon { Ribbon }
import ./rules/absence { Absence }
import ./rules/lineage { Upbringing }
import ./rules/logbook { Day }
import ./rules/names { name_of }
import ./words

pub view NoticeCard() {
  <div aria-live="polite">
    if game.notice is some(notice) {
      <aside class="notice">
        match notice {
          :welcome => <Welcome/>
          :unreadable => {
            <Welcome/>
            <p>"The family that was saved here couldn’t be read, so this is a new one."</p>
          }
          :back(absence) => <WelcomeBack absence={absence}/>
          :elsewhere => {
            <h2>"They’ve moved on in another tab"</h2>
            <p>"This one is keeping up with them. Follow them here to take over."</p>
          }
          :dawn(_) => if game.family.logbook.days.last() is some(day) {
            <DaySummary day={day}/>
          } else if game.story.raised.last() is some(upbringing) {
            <GrownUp upbringing={upbringing}/>
          }
        }
        <Buttons/>
      </aside>
    }
  </div>
}

view Buttons() {
  <footer>
    <button class="primary" on.click={game.play()}>"Follow them"</button>
    if game.family.count_repeatable() > 0 {
      <button on.click={game.repeat_tried()}>"Suggest the same again"</button>
    }
    if game.offers_undo(game.notice) {
      <button on.click={game.undo_skip()}>"Undo the skip"</button>
    }
  </footer>
  <button class="ghost icon small close" aria-label="Close" on.click={game.dismiss_notice()}>
    <Icon name={icons.x}/>
  </button>
}

view Welcome() {
  <h2>"{game.family.calf.name()} can’t follow them down"</h2>
  <p>
    "Her family’s food is 800 m deep or more, and they like to hunt together. Suggest who "
    "babysits, dives or rests in each three-hour watch, so that someone is always with her."
  </p>
  <p>"A suggestion that’s kept twice becomes a habit."</p>
}

view WelcomeBack(absence: Absence) {
  <h2>"While you were away"</h2>
  <p>
    "The family carried on for {words.duration(absence.minutes)}, and "
    "the calf was {words.time_alone(absence.minutes_alone)}."
    if absence.minutes_frightened is some(minutes) { " {words.describe_visit(minutes)}" }
  </p>
  if absence.has_calf_grown and game.story.raised.last() is some(upbringing) {
    <GrownUp upbringing={upbringing}/>
  }
}

view DaySummary(day: Day) {
  live calf = game.family.calf.name()
  live habits = game.family.count_habits()

  <h2>"{@calf} was {words.time_alone(day.minutes_alone())}"</h2>
  <Ribbon day={day}/>
  if day.orcas is not none { <p>{words.describe_visit(day.minutes_frightened())}</p> }
  <p>
    "Day {game.family.logbook.days.size} is over, and she can dive to {words.meters(game.family.calf.reach)}. "
    if @habits == 0 {
      "The family has no habits yet."
    } else {
      "The family has {@habits.with_noun("habit", "habits")}."
    }
  </p>
}

view GrownUp(upbringing: Upbringing) {
  live name = name_of(upbringing.calf)

  <h2>"{@name} has grown up"</h2>
  <p>
    "{name_of(upbringing.mentor)} kept her company the most. Like her, {@name} "
    "{words.describe_nature(upbringing.nature)}."
    if upbringing.courage is some(courage) { " She {words.describe_courage(courage, upbringing)}." }
  </p>
  if upbringing.days.last() is some(day) {
    <Ribbon day={day}/>
    <p>
      "On her last day she was {words.time_alone(day.minutes_alone())}."
      {words.visit_postscript(day)}
    </p>
  }
  if upbringing.departed is some(elder) {
    <p>"Old {name_of(elder)} has made her last dive, and {@name} takes over her watches."</p>
  }
  <p>"Now there’s a new baby, {game.family.calf.name()}."</p>
}
