# Reviews

## 2027-01-09, after "Undo a skip to dawn" (6720cd7)

One small bug, which takes two windows, and four things for the owner to decide.

### Bugs

**1. With two windows in sight, a skip and its undo take back minutes that were played.**

- **Input.** Open a new family in two windows, side by side. Press 12× in the first. After a few
  seconds, while it's still playing, press "Skip to dawn" in the second, and then "Undo the skip".
  The first window showed 08:44 at the skip, and the second 07:42.
- **Right answer.** Day 1 at 08:44. The ticket and README.md both say that an undo never takes back
  a minute that was played.
- **What it did.** Both windows went to 07:42, with no warning, and a reload showed the same. It
  happened in five tries of five, and took back 23 to 63 minutes. A suggestion in the second window
  sets the clock back too: "Rest" for Orla took it from 08:43 to 07:40.

### For the owner to decide

1. **Should a new family still wait, after a skip is undone?** Open the game for the first time,
   skip, undo, and come back a day later. It's day 2, and "the calf was alone for 9 h 28 min", which
   is too long for her ever to be bold. Without the skip and undo, it's still day 1 at 06:00.
   README.md lists this as a choice, but the ticket's "goes on as if I'd never skipped" reads
   against it. A family from "Start a new family" doesn't wait either, though its welcome is showing.
2. **Should picking a whale end the offer to undo?** Skip, and then press 1 and B, or press a whale
   in the sea. The card closes, and the day can't be got back. README.md says so, but the ticket says
   that making a suggestion doesn't end the offer, and the help says to press a whale to make one.
3. **Should a double press on "Skip to dawn" skip two days?** It does, and only the second can be
   undone, so one slip can still cost a day. This follows the ticket's "only the latest skip".
4. **Should time count while the computer sleeps with the page in sight?** With the clock moved on
   ten hours and the tab never hidden, no time passed, even after a reload. That fits README.md, but
   the help says that the family lives on "while you're away". This wasn't a real sleep, in which a
   browser may hide the tab.

### What was tried, and held

All of it was on the built page in Chromium, with the clock shifted for absences.

- The ticket's case 8, most of 1, 2 and 7, the plan's line through the whole of case 4's visit, and
  the offer ending with an absence of 15 minutes (but not 14), with play, and with another tab's move.
- 90 random rounds of suggestions, play, absences, a skip, an undo and reloads, over 18 childhoods.
  Each undo gave back the same save and panel, and skipping again gave the same day, as the plan had
  forecast. Breath, each day's 1,440 minutes, the orcas' times, mentors and courage all agreed with
  a separate reckoning from the saves.
- A skip and undo on each of the three older saves. Saves that were cut short, and six that each
  broke a rule, were refused. Two that were cut short in turn were both set aside.
- Full storage, where the page warns and undo still works, though at 1280 x 720 the warning covers
  the button until it's dismissed. With 600 calves (4.6 MB), opening, a skip and an undo each took
  under a second.
- The Back button, a clock that's put back, Enter held on "Skip to dawn" (it skips once), keys
  pressed over the help, and Escape at "Start a new family?". "Back to the sea" was in view at nine
  sizes, from 320 x 568 and 667 x 320 to 1280 x 720.
