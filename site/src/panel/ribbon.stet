// A day as a strip of colors, one for each of the calf's companions.
import ../rules/clock { minutes_a_day }
import ../rules/logbook { Day }
import ../tints { tint_of }
import ../words

pub view Ribbon(day: Day, ...div) {
  <div class="ribbon" ...>
    for i, spell in day.spells key i {
      <span
        class.alone={spell.companion is none}
        style.width="{percent_of_day(spell.minutes)}%"
        style.background-color={tint_of(spell.companion)}
        title="{words.companion_name(spell.companion)}, {words.duration(spell.minutes)}"
      ></span>
    }
  </div>
}

pub fn percent_of_day(minutes: Int) -> F64 {
  (F64(minutes) * 100.0 / F64(minutes_a_day)).round_to(3)
}
