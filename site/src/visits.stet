// Keeps the family in the browser, and catches up on what it did while the page was out of sight.
import browser
import page
import storage
import ./game { Notice }
import ./rules/absence { live_through }
import ./rules/lineage { Lineage }
import ./rules/saves { SavedFamily, SavedMinute, SavedStory, latest }

// It draws nothing, and is only here to run its tasks.
pub view Visits() {
  live saved_story =
    storage.slot<SavedStory?>("family", none, on.outside_change: take_up_saved(:elsewhere))
  live saved_family =
    storage.slot<SavedFamily?>("last_move", none, on.outside_change: take_up_saved(:elsewhere))
  live saved_minute = storage.slot<SavedMinute?>(
    "last_played",
    none,
    shows_notice: false,
    on.outside_change: keep_up(),
  )

  // When the family was last in sight, in any tab. It's kept apart from the story, so that a tab
  // with nothing new to save never writes its copy over that of the tab that's being played.
  live last_seen = storage.slot<Moment?>("last_seen", none, shows_notice: false)

  // These are of what was last saved or loaded, and are none until the player has done something.
  var last_id: Text? = none
  var saved_at: Moment? = none

  // This is only true if a minute couldn't be saved.
  var is_play_unsaved = false

  // A tab that's opened while another plays has no card until it hears of a minute.
  var has_told_of_other_tab = false

  // This only turns true once the tab has caught up.
  var is_in_sight = false

  fn save() {
    (id, left_at) = (page.uuid(), Clock.now())
    if id_of_saved_diary() is some(follows) {
      @saved_family.set(SavedFamily { follows, family: game.family, left_at, id })
    } else {
      @saved_story.set(SavedStory { story: game.story, left_at, id })
    }

    @last_id = id
    @saved_at = left_at
    @is_play_unsaved = false
  }

  // A diary only grows or is emptied, so its size tells whether the saved one is this tab's.
  fn id_of_saved_diary() -> Text? {
    is_same = @saved_story.value?.story.raised.size == game.story.raised.size
    if is_same and not @saved_story.has_failed { @saved_story.value?.id } else { none }
  }

  fn save_minute() {
    @is_play_unsaved = true
    if @saved_family.has_failed or id_of_saved_diary() is none { return }
    (follows, left_at) = (@last_id else return, Clock.now())
    @saved_minute.set(SavedMinute { follows, minute: game.family.minute(), left_at })
    @saved_at = left_at
    @is_play_unsaved = @saved_minute.has_failed
  }

  fn take_up_saved(notice: Notice?) {
    proved require not game.offers_undo(notice)

    newest = latest(@saved_story.value else return, @saved_family.value, @saved_minute.value)
    @last_id = newest.id
    @saved_at = newest.left_at
    @is_play_unsaved = false
    @has_told_of_other_tab = notice is not none
    game.take_up(newest.story, notice)
  }

  fn keep_up() {
    play = @saved_minute.value else return
    if @last_id != play.follows { return }
    if not @has_told_of_other_tab { take_up_saved(:elsewhere) }
    game.keep_up(play.minute)
    @saved_at = play.left_at
  }

  fn read_other_tabs() {
    @saved_story.read_again()
    @saved_family.read_again()
    @saved_minute.read_again()
  }

  fn come_back() {
    // A tab that was frozen, or in the back/forward cache, hasn't yet heard of other tabs' saves.
    read_other_tabs()
    @last_seen.read_again()

    last_save = @saved_at else return
    left_at = max(last_save, @last_seen.value else last_save)
    var story = game.story
    absence = live_through(edit story, Clock.now() - left_at) else return
    game.take_up(story, :back(absence))
    save()
  }

  fn leave() {
    if @is_play_unsaved or @saved_story.has_failed or @saved_family.has_failed { save() }
    @last_seen.set(Clock.now())
  }

  task follow_visits {
    if @saved_story.is_unreadable { game.take_up(Lineage(), :unreadable) }
    take_up_saved(none)

    // A press can arrive ahead of the news of another tab's play, so this comes before any handler.
    document.on_click(_ => read_other_tabs(), capture: true)
    document.on_keydown(_ => read_other_tabs(), capture: true)
    loop {
      is_visible = Window.is_visible()
      if is_visible and not @is_in_sight { come_back() } else if @is_in_sight { leave() }
      @is_in_sight = is_visible
      await Window.wait_for(["visibilitychange", "pagehide"])
    }
  }

  // A paused game saves nothing, so without this another window would take it for an absence.
  task note_being_seen {
    run while @is_in_sight

    loop {
      await sleep(1m)
      @last_seen.set(Clock.now())
    }
  }

  // A move is saved at once, which stops the clock in any other tab.
  task save_moves {
    restart on game.moves

    if game.moves > 0 { save() }
  }

  task save_play {
    restart on game.ticks

    if game.ticks == 0 { return }

    // Saved minutes only reach to the end of a day, so each dawn is saved as a move is.
    if game.family.minute() == 0 { save() } else { save_minute() }
  }

  task retry_saving {
    loop {
      await sleep(2s)
      if @is_play_unsaved { save() }
    }
  }
}
