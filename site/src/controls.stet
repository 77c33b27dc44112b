// The clock, and the buttons that set its pace.
import icons { Icon }
import ./game { Pace }
import ./rules/clock { days_of_childhood, time_of_day }

pub view Controls() {
  <div class="controls">
    <p class="clock">
      <span>"Day {game.family.logbook.days.size + 1} of {days_of_childhood}"</span>
      <time>{time_of_day(game.family.minute())}</time>
    </p>
    <button
      class="icon"
      aria-label={if game.is_playing { "Pause" } else { "Play" }}
      on.click={game.toggle_playing()}
    >
      <Icon name={if game.is_playing { icons.pause } else { icons.play }}/>
    </button>
    for pace in Pace.all {
      <button aria-pressed={game.pace == pace} on.click={game.set_pace(pace)}>{pace.label}</button>
    }
    <button
      class="icon"
      aria-label="Skip to dawn"
      data-tip="Skip to dawn"
      on.click={game.skip_to_dawn()}
    >
      <Icon name={icons.sunrise}/>
    </button>
  </div>
}
