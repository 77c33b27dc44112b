// Opens the family that's kept in the browser, and saves it as it changes.
import page
import storage
import ../game
import ../rules/clock { Minute }
import ../rules/lineage { Lineage }
import ../rules/saves { SavedFamily, SavedMinute, SavedStory, latest }

// Its events say that another window has saved a move, or a minute of play.
pub helper saver(on.moved_elsewhere, on.played_elsewhere) {
  // Saves that people already have are under these keys, so "family" holds the whole story.
  live saved_story =
    storage.slot<SavedStory?>("family", none, on.outside_change: on.moved_elsewhere())

  live saved_family =
    storage.slot<SavedFamily?>("last_move", none, on.outside_change: on.moved_elsewhere())

  live saved_minute = storage.slot<SavedMinute?>(
    "last_played",
    none,
    shows_notice: false,
    on.outside_change: on.played_elsewhere(),
  )

  // These are of what was last saved or loaded, and are none until the player has done something.
  var last_id: Text? = none
  pub var saved_at: Moment? = none

  // This is only true if a minute couldn't be saved.
  var is_play_unsaved = false

  task open_save {
    if @saved_story.is_unreadable { game.take_up(Lineage(), :unreadable) }
    if load() is some(story) { game.take_up(story, none) }
  }

  // Returns the saved story, if there is one. Whatever is saved next goes on from it.
  pub fn load() -> Lineage? {
    newest = latest(try @saved_story.value, @saved_family.value, @saved_minute.value)
    @last_id = newest.id
    @saved_at = newest.left_at
    @is_play_unsaved = false
    newest.story
  }

  // Returns the saved minute, if it goes on from the story that this window has.
  pub fn load_minute() -> Minute? {
    played = try @saved_minute.value
    if @last_id != played.follows { return none }
    @saved_at = played.left_at
    played.minute
  }

  // Raises the events now for any saves whose news hasn't yet reached this window.
  pub fn read_again() {
    @saved_story.read_again()
    @saved_family.read_again()
    @saved_minute.read_again()
  }

  pub fn save() {
    (id, left_at) = (page.uuid(), Clock.now())
    if id_of_saved_diary() is some(follows) {
      @saved_family.set(SavedFamily { follows, family: game.family, left_at, id })
    } else {
      @saved_story.set(SavedStory { story: game.story, left_at, id })
    }

    @last_id = id
    @saved_at = left_at
    @is_play_unsaved = false
  }

  pub fn save_if_behind() {
    if @is_play_unsaved or @saved_story.has_failed or @saved_family.has_failed { save() }
  }

  // A diary only grows or is emptied, so its size tells whether the saved one is this window's.
  fn id_of_saved_diary() -> Text? {
    is_same = @saved_story.value?.story.raised.size == game.story.raised.size
    if is_same and not @saved_story.has_failed { @saved_story.value?.id } else { none }
  }

  fn save_minute() {
    @is_play_unsaved = true
    if @saved_family.has_failed or id_of_saved_diary() is none { return }
    (follows, left_at) = (@last_id else return, Clock.now())
    @saved_minute.set(SavedMinute { follows, minute: game.family.minute(), left_at })
    @saved_at = left_at
    @is_play_unsaved = @saved_minute.has_failed
  }

  // A move is saved at once, which stops the clock in any other window.
  task save_moves {
    restart on game.moves

    if game.moves > 0 { save() }
  }

  task save_play {
    restart on game.ticks

    if game.ticks == 0 { return }

    // Saved minutes only reach to the end of a day, so each dawn is saved as a move is.
    if game.family.minute() == 0 { save() } else { save_minute() }
  }

  task retry_saving {
    loop {
      await sleep(2s)
      if @is_play_unsaved { save() }
    }
  }
}
