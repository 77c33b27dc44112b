// The calf's finished days, and the calves who came before her.
import widgets/dialog
import ../game
import ../rules/clock { days_of_childhood, minutes_a_day }
import ../rules/lineage { Upbringing }
import ../rules/logbook { Day }
import ../rules/names { WhaleId, name_of }
import ../tints { tint_of }
import ../words
import ./ribbon { ReadableRibbon }

pub view Diary() {
  <section>
    <h2>"{game.family.calf.name()}’s days"</h2>
    if game.family.logbook.days.is_empty() {
      <p>"Each day is written down here at the next dawn."</p>
    }
    <Days calf={game.family.calf.id} days={game.family.logbook.days}/>
  </section>
  <section>
    <h2>"Raised by this family"</h2>
    if game.story.raised.is_empty() {
      <p>"Nobody yet. {game.family.calf.name()} will be grown after {days_of_childhood} days."</p>
    }
    <ol class="raised">
      for upbringing in game.story.raised.reversed() key upbringing.calf {
        <Raised upbringing={upbringing}/>
      }
    </ol>
  </section>
  <p><button class="small" on.click={await ask_to_start_over()}>"Start a new family"</button></p>
}

fn ask_to_start_over() {
  detail = "This family’s habits and diary will be forgotten."
  if await dialog.confirm(
    "Start a new family?",
    detail: detail,
    accept: "Start over",
    is_destructive: true,
  ) {
    game.start_over()
  }
}

view Days(calf: WhaleId, days: [Day]) {
  <ol class="days">
    for i, day in days key i {
      <li>
        <p>
          <b>"Day {i + 1}"</b>
          " In company for {words.share_in_company(day.minutes_alone(), day.length)} of it, and "
          "{words.time_alone(day.minutes_alone())}."
          {words.visit_postscript(day)}
        </p>
        // The arrow keys find a ribbon by its id, and names come round again, so it has her number.
        <ReadableRibbon
          day={day}
          id="calf-{calf}-day-{i + 1}"
          aria-label="Her company on day {i + 1}"
        />
      </li>
    }
  </ol>
}

view Raised(upbringing: Upbringing) {
  <li>
    <p>
      <b style.color={tint_of(upbringing.calf)}>{name_of(upbringing.calf)}</b>
      " spent {words.duration(upbringing.minutes_with_mentor)} with {name_of(upbringing.mentor)}, "
      "so she {words.describe_nature(upbringing.nature)}. She had company for "
      {words.share_in_company(upbringing.minutes_alone, days_of_childhood * minutes_a_day)}
      " of her childhood, and practiced down to {words.meters(upbringing.reach)}."
      if upbringing.courage is some(courage) {
        " She {words.describe_courage(courage, upbringing)}."
      }
    </p>
    if not upbringing.days.is_empty() {
      <Childhood calf={upbringing.calf} days={upbringing.days}/>
    }
  </li>
}

// The diary only grows, so days that are folded away aren't drawn at all.
view Childhood(calf: WhaleId, days: [Day]) {
  var is_unfolded = false

  <details open={@is_unfolded}>
    <summary on.click.prevent={@is_unfolded = not @is_unfolded}>
      "{name_of(calf)}’s five days"
    </summary>
    if @is_unfolded { <Days calf={calf} days={days}/> }
  </details>
}
