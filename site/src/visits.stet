// Keeps the family in the browser, and catches up on what it did while the page was out of sight.
import json { Json }
import storage
import ./game { Notice }
import ./rules/absence { live_through }
import ./rules/lineage { Lineage }

data Visit { story: Lineage, left_at: Moment }
Visit is Json { is_saved = true }

// It draws nothing, and is only here to run its tasks.
pub view Visits() {
  live saved = storage.slot<Visit?>("family", none, on.outside_change: take_up_saved(:elsewhere))

  // When the family was last in sight, in any tab. It's kept apart from the story, so that a tab
  // with nothing new to save never writes its copy over that of the tab that's being played.
  live last_seen = storage.slot<Moment?>("last_seen", none, shows_notice: false)

  // What was last saved or loaded. It's none until the player has done something.
  var last: Visit? = none

  // This only turns true once the tab has caught up.
  var is_in_sight = false

  fn save() {
    visit = Visit { story: game.story, left_at: Clock.now() }
    @saved.set(visit)
    @last = visit
  }

  fn has_changed() -> Bool { game.story != (@last?.story else Lineage()) }

  fn take_up_saved(notice: Notice?) {
    proved require not game.offers_undo(notice)

    visit = @saved.value else return
    game.take_up(visit.story, notice)
    @last = visit
  }

  fn come_back() {
    // A tab that was frozen, or in the back/forward cache, hasn't yet heard of other tabs' saves.
    @saved.read_again()
    @last_seen.read_again()

    saved_at = @last?.left_at else return
    left_at = max(saved_at, @last_seen.value else saved_at)
    var story = game.story
    absence = live_through(edit story, Clock.now() - left_at) else return
    game.take_up(story, :back(absence))
    save()
  }

  fn leave() {
    if has_changed() or @saved.has_failed { save() }
    @last_seen.set(Clock.now())
  }

  task follow_visits {
    if @saved.is_unreadable { game.take_up(Lineage(), :unreadable) }
    take_up_saved(none)
    loop {
      is_visible = Window.is_visible()
      if is_visible and not @is_in_sight { come_back() } else if @is_in_sight { leave() }
      @is_in_sight = is_visible
      await Window.wait_for(["visibilitychange", "pagehide"])
    }
  }

  // A paused game saves nothing, so without this another window would take it for an absence.
  task note_being_seen {
    run while @is_in_sight

    loop {
      await sleep(1m)
      @last_seen.set(Clock.now())
    }
  }

  // A move is saved at once, which stops any other tab before it can save over it.
  task save_moves {
    restart on game.moves

    if game.moves > 0 { save() }
  }

  task save_often {
    loop {
      await sleep(2s)
      if has_changed() { save() }
    }
  }
}
