// A day as a strip of colors, one for each of the calf's companions.
import browser
import widgets/list_keys
import ../rules/clock { minutes_a_day }
import ../rules/logbook { Day, Spell }
import ../tints { tint_of }
import ../words

// This one is only a picture, for a day that can be read elsewhere.
pub view Ribbon(day: Day, ...div) {
  <div class="ribbon" aria-hidden="true" ...>
    for i, spell in day.spells key i { <Stripe spell={spell} title={describe(spell)}/> }
  </div>
}

// This one is for a whole day. It's a single stop for Tab, and the arrow keys go along its spells.
pub view ReadableRibbon(day: Day, id: Str, ...div) {
  var visited: Size = 0

  // A suggestion can leave the day with fewer spells than it had.
  live current = min(@visited, day.spells.size - 1)

  fn press(event: KeyEvent) {
    // With an arrow, these are the browser's Back and Forward.
    if event.alt or event.meta { return }
    move = list_keys.move_for(event.key, :row) else return
    next = list_keys.item_after(move, @current, day.spells.size, :stop, _ => true) else return
    event.prevent_default()
    Window.focus("spell-{id}-{next}")
  }

  // Tab may have scrolled to get here, and a scroll hides the tip until the focus comes again.
  action restore_tip() {
    restart if running

    _ = await Window.next_frame()
    stripe = document.get_element_by_id("spell-{id}-{@current}")?.as<HTMLElement>() else return
    if stripe.matches(":focus") and document.query_selector("[role=tooltip]") is none {
      stripe.blur()
      stripe.focus()
    }
  }

  <div
    class="ribbon"
    role="group"
    on.keydown={press(event)}
    on.keyup={if event.key == "Tab" { restore_tip() }}
    ...
  >
    for i, spell in day.spells key i {
      <Stripe
        spell={spell}
        id="spell-{id}-{i}"
        role="img"
        aria-label={describe(spell)}
        data-tip={describe(spell)}
        tabindex={if @current == i { 0 } else { -1 }}
        on.focus={@visited = i}
      />
    }
  </div>
}

view Stripe(spell: Spell, ...span) {
  <span
    class.alone={spell.companion is none}
    style.width="{percent_of_day(spell.minutes)}%"
    style.background-color={tint_of(spell.companion)}
    ...
  ></span>
}

fn describe(spell: Spell) -> Text {
  "{words.companion_name(spell.companion)}, {words.duration(spell.minutes)}"
}

pub fn percent_of_day(minutes: Int) -> F64 {
  (F64(minutes) * 100.0 / F64(minutes_a_day)).round_to(3)
}
