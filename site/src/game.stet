// The family that's being followed, and how fast its time passes.
import ./rules/absence { Absence }
import ./rules/clock { Minute, Watch, minutes_a_day }
import ./rules/family { Family }
import ./rules/forecast { Forecast }
import ./rules/lineage { Lineage, has_same_adults }
import ./rules/names { WhaleId }
import ./rules/routine { Task }

pub table Pace | label: Str | minutes_a_second: F64 {
  drift        | "1×"       | 3.0
  swim         | "4×"       | 12.0
  race         | "12×"      | 36.0
}

// The card that's shown over the sea while the game waits. If a day was skipped, its card holds the
// family as it was, so the offer to undo can't outlast the card, or reach the diary.
pub type Notice = welcome | unreadable | dawn(before_skip: Family?) | back(Absence) | elsewhere

pub fn offers_undo(card: Notice?) -> Bool { card is some(:dawn(some(_))) }

pub var notice: Notice? = :welcome
pub var story = Lineage()
pub var pace = Pace.drift
pub var is_playing = false

// These two counts are only here to trigger saving, which happens whenever either changes. A story
// that's taken up from a save changes neither, so it isn't written back.
pub var moves = 0  // The player has changed the story, or set the clock going.
pub var ticks = 0  // This window's clock has moved on in play.

pub live family = @story.family

// This takes a whole day's work, so it's only made again when something could have changed it.
pub var forecast = Forecast(@story.family)

fn update_forecast() { @forecast = Forecast(@family) }

pub fn play() {
  @is_playing = true
  @moves += 1
  @notice = none
}

pub fn dismiss_notice() { @notice = none }
pub fn pause() { @is_playing = false }

pub fn toggle_playing() {
  if @is_playing { pause() } else { play() }
}

pub fn set_pace(chosen: Pace) {
  @pace = chosen
  play()
}

// Swaps in another story, such as a saved one, and waits for the player.
pub fn take_up(take other: Lineage, with_notice: Notice?) {
  // No undo reaches back past an absence, or past what was played in another window.
  proved require not offers_undo(with_notice)
  claim not offers_undo(@notice)

  @story = other
  @notice = with_notice
  pause()
  update_forecast()
}

// Another window has played on to a later minute of today, which the forecast has foreseen.
pub fn keep_up(minute: Minute) {
  claim not offers_undo(@notice)

  @story.pass_minutes(minute - @family.minute())
  if offers_undo(@notice) { dismiss_notice() }
}

pub fn suggest(id: WhaleId, watch: Watch, task: Task?) {
  // The offer to undo stands, and there's no minute for it to take back.
  claim identical(@notice, old @notice)
    and identical(@story.family.logbook, old @story.family.logbook)

  @story.suggest(id, watch, task)
  @moves += 1
  update_forecast()
}

// Suggests a task for the present watch, or takes it back if it's already suggested.
pub fn toggle_now(id: WhaleId, task: Task) {
  whale = @family.find(id) else return
  watch = @family.watch()
  suggest(id, watch, if whale.routine[watch].suggestion == task { none } else { task })
}

pub fn repeat_tried() {
  claim identical(@notice, old @notice)
    and identical(@story.family.logbook, old @story.family.logbook)

  @story.family.repeat_tried()
  @moves += 1
  update_forecast()
}

pub fn skip_to_dawn() {
  // Growing up is final, so no undo has other adults to go back to.
  claim if @notice is some(:dawn(some(kept))) { has_same_adults(kept, @story.family) }

  // Any other day can be undone.
  claim if @story.raised.size == old @story.raised.size {
    @notice is some(:dawn(some(kept))) and identical(Lineage { ..@story, family: kept }, old @story)
  } else {
    @notice is some(:dawn(none))
  }

  claim not @is_playing

  (before, raised_before) = (copy @story.family, @story.raised.size)
  advance(minutes_a_day)
  @notice = :dawn(if @story.raised.size == raised_before { before } else { none })
  @moves += 1
}

pub fn undo_skip() {
  // Growing up is final.
  claim identical(@story.raised, old @story.raised)

  claim if old @notice is some(:dawn(some(kept))) {
    identical(@story.family, kept) and @notice is none and not @is_playing
  } else {
    identical(@story, old @story)
  }

  some(:dawn(some(before))) = @notice else return
  @story.family = before
  dismiss_notice()
  pause()
  update_forecast()
  @moves += 1
}

pub fn start_over() {
  take_up(Lineage(), :welcome)
  @moves += 1
}

// Time stops at dawn, so that the new day can be planned.
fn advance(minutes: Int) {
  // No undo reaches back past a minute that's played.
  claim not offers_undo(@notice)

  minutes_to_dawn = minutes_a_day - @family.minute()
  @story.pass_minutes(min(minutes, minutes_to_dawn))
  if minutes >= minutes_to_dawn {
    pause()
    @notice = :dawn(none)
    update_forecast()
  } else {
    dismiss_notice()
  }
}

task keep_time {
  run while @is_playing

  var last_frame = await Window.next_frame(), minutes_due = 0.0
  loop {
    now = await Window.next_frame()

    // A hidden tab gets no frames, so a long gap counts as a short one.
    minutes_due += min(now - last_frame, 250.0) / 1000.0 * @pace.minutes_a_second
    last_frame = now
    whole_minutes = minutes_due.floor()
    minutes_due -= whole_minutes
    if whole_minutes > 0.0 {
      @ticks += 1
      advance(whole_minutes.to_int_clamped())
    }
  }
}
