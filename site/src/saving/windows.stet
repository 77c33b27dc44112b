// Keeps this window up with what's pressed and played in any other.
import browser
import ../game
import ./saver { saver }

pub helper other_windows(save: saver) {
  // A window that's opened while another plays has no card until it hears of a minute.
  var has_shown_card = false

  // Takes up the story that another window has saved, which stops this one's clock.
  pub fn follow_move() {
    story = save.load() else return
    game.take_up(story, :elsewhere)
    @has_shown_card = true
  }

  pub fn follow_play() {
    minute = save.load_minute() else return
    if not @has_shown_card { follow_move() }
    game.keep_up(minute)
  }

  // A press can arrive ahead of the news from another window, so these come before any handler.
  task read_before_presses {
    document.on_click(_ => save.read_again(), capture: true)
    document.on_keydown(_ => save.read_again(), capture: true)
  }
}
