// Joins up the three jobs that use the browser's storage.
import ./absences { absence_timer }
import ./saver { saver }
import ./windows { other_windows }

// It draws nothing. The jobs begin in this order, so the save is open before an absence is counted.
pub view Saving() {
  live save =
    saver(on.moved_elsewhere: @windows.follow_move(), on.played_elsewhere: @windows.follow_play())
  live windows = other_windows(@save)
  live _absences = absence_timer(@save)
}
