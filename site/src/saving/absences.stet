// Counts the time for which no window had the family in sight, and has it live through that time.
import storage
import ../game
import ../rules/absence { live_through }
import ./saver { saver }

pub helper absence_timer(save: saver) {
  // When the family was last in sight, in any window. It's kept apart from the story, so that a
  // window with nothing new to save never writes its copy over that of the one that's being played.
  live last_seen = storage.slot<Moment?>("last_seen", none, shows_notice: false)

  // This only turns true once the window has caught up.
  var is_in_sight = false

  task follow_sight {
    loop {
      is_visible = Window.is_visible()
      if is_visible and not @is_in_sight { come_back() } else if @is_in_sight { leave() }
      @is_in_sight = is_visible
      await Window.wait_for(["visibilitychange", "pagehide"])
    }
  }

  fn come_back() {
    // A window that was frozen, or in the back/forward cache, hasn't yet heard of others' saves.
    save.read_again()
    @last_seen.read_again()

    last_save = save.saved_at else return
    left_at = max(last_save, @last_seen.value else last_save)
    var story = game.story
    absence = live_through(edit story, Clock.now() - left_at) else return
    game.take_up(story, :back(absence))
    save.save()
  }

  fn leave() {
    save.save_if_behind()
    @last_seen.set(Clock.now())
  }

  // A paused game saves nothing, so without this another window would take it for an absence.
  task note_being_seen {
    run while @is_in_sight

    loop {
      await sleep(1m)
      @last_seen.set(Clock.now())
    }
  }
}
