# Reviews

## 2027-01-09, after "Undo a skip to dawn" (6720cd7)

One small bug, which takes two windows, and four things for the owner to decide.

### Bugs

**1. With two windows in sight, a skip and its undo take back minutes that were played.**

- **Input.** Open a new family in two windows, side by side. Press 12× in the first. After a few
  seconds, while it's still playing, press "Skip to dawn" in the second, and then "Undo the skip".
  The first window showed 08:44 at the skip, and the second 07:42.
- **Right answer.** Day 1 at 08:44. The ticket and README.md both say that an undo never takes back
  a minute that was played.
- **What it did.** Both windows went to 07:42, with no warning, and a reload showed the same. It
  happened in five tries of five, and took back 23 to 63 minutes. A suggestion in the second window
  sets the clock back too: "Rest" for Orla took it from 08:43 to 07:40.

### For the owner to decide

1. **Should a new family still wait, after a skip is undone?** Open the game for the first time,
   skip, undo, and come back a day later. It's day 2, and "the calf was alone for 9 h 28 min", which
   is too long for her ever to be bold. Without the skip and undo, it's still day 1 at 06:00.
   README.md lists this as a choice, but the ticket's "goes on as if I'd never skipped" reads
   against it. A family from "Start a new family" doesn't wait either, though its welcome is showing.
2. **Should picking a whale end the offer to undo?** Skip, and then press 1 and B, or press a whale
   in the sea. The card closes, and the day can't be got back. README.md says so, but the ticket says
   that making a suggestion doesn't end the offer, and the help says to press a whale to make one.
3. **Should a double press on "Skip to dawn" skip two days?** It does, and only the second can be
   undone, so one slip can still cost a day. This follows the ticket's "only the latest skip".
4. **Should time count while the computer sleeps with the page in sight?** With the clock moved on
   ten hours and the tab never hidden, no time passed, even after a reload. That fits README.md, but
   the help says that the family lives on "while you're away". This wasn't a real sleep, in which a
   browser may hide the tab.

### What was tried, and held

All of it was on the built page in Chromium, with the clock shifted for absences.

- The ticket's case 8, most of 1, 2 and 7, the plan's line through the whole of case 4's visit, and
  the offer ending with an absence of 15 minutes (but not 14), with play, and with another tab's move.
- 90 random rounds of suggestions, play, absences, a skip, an undo and reloads, over 18 childhoods.
  Each undo gave back the same save and panel, and skipping again gave the same day, as the plan had
  forecast. Breath, each day's 1,440 minutes, the orcas' times, mentors and courage all agreed with
  a separate reckoning from the saves.
- A skip and undo on each of the three older saves. Saves that were cut short, and six that each
  broke a rule, were refused. Two that were cut short in turn were both set aside.
- Full storage, where the page warns and undo still works, though at 1280 x 720 the warning covers
  the button until it's dismissed. With 600 calves (4.6 MB), opening, a skip and an undo each took
  under a second.
- The Back button, a clock that's put back, Enter held on "Skip to dawn" (it skips once), keys
  pressed over the help, and Escape at "Start a new family?". "Back to the sea" was in view at nine
  sizes, from 320 x 568 and 667 x 320 to 1280 x 720.

## 2027-01-09, a second look (f07f81e)

One bug in the controls, two very small ones, and four things for the owner to decide. The rules
held. The program hasn't changed since the review above, so its bug and its questions still stand.

### Bugs

**1. At some widths the controls jump during play, and a press meant for Pause can skip the day.**

- **Input.** Open a new family in a 1001 x 768 window, and press "Follow them". When it says "Coda
  is alone", at 07:49, rest the pointer on Pause. Press when she has company again, at 08:32.
- **Right answer.** The game pauses. A button shouldn't move from under the pointer by itself, and
  the ticket was about slips that cost a day.
- **What it did.** As her status changed, the controls jumped 149 px to the left, and the press fell
  on "Skip to dawn". It was day 2, and "Coda was alone for 9 h 28 min". The undo got the day back.
  The same happened at 1010 px. At 1024 x 768 the press hits nothing, and the game plays on. There
  the controls jump 32 times on day 1, or 48 on a touch screen, and at 540 x 720 they jump 32 times.
  They stayed still at 320, 360, 390, 1100 and 1280 px. The exact widths will depend on the fonts.

**2. Two short times, one away and one in sight, can add up to an absence.**

- **Input.** Skip day 1. Hide the tab for 14 min 36 s, come back, and 36 s later open the game in a
  second window, with the first still in sight.
- **Right answer.** Day 2 at 06:00, with the undo still on offer. README.md says that time counts
  only while no tab has the family in sight, and that less than 15 minutes doesn't count.
- **What it did.** The second window said "The family carried on for 15 min". Both went to 06:15,
  and the offer to undo was gone.

**3. A whale's card can say that nobody else is with the calf, when somebody is.**

- **Input.** Skip days 1 and 2 with no suggestions, and play day 3 until 08:26.
- **Right answer.** Orla's card agrees with Brine's, which says "Minding Coda."
- **What it did.** Orla's said "Standing by, since nobody else is." It was gone a minute later. That
  sentence showed in 14 minutes of ten days.

### For the owner to decide

1. **Should the game work in a high-contrast theme?** With forced colors, the calf's row in the plan
   is blank, and so are a day's ribbon, all the gauges and the chosen pace's label. The sentences
   under the plan still read, but nothing shows how hungry or tired a whale is.
2. **Should a card's buttons stay in view on a small phone?** At 320 x 568, the card for Wren's
   growing up hides both "Follow them" and "Undo the skip" until it's scrolled. At 375 x 553 it
   clips them. They're whole at 360 x 640, and at the ticket's 390 x 800.
3. **Should pressing a whale's name pick her?** It does while she's level, but often not while she's
   tilted. In a ring of five, three of the names did nothing. All five bodies worked.
4. **Should absences count after a wrong clock is corrected?** With a save made while the clock was
   a year fast, absences of two and five hours passed no time, even after a reload. They counted
   again once the game had been played.

### What was tried, and held

All of it was on the built page in Chromium, with the clock shifted for absences.

- 40 days played a minute at a time, 30 of them with random suggestions. After each minute, the save
  was checked for spare breath, 80 m a minute, the calf's escort and who got the credit, and that a
  habit changed only as its watch ended. The calf's status agreed with it on company and frights,
  and the cards on guarding and on refusals.
- Fourteen childhoods in a row, past the point where names are used again.
- Storage that's blocked, and storage that's full during an absence and then freed. A save that was
  cut short was set aside, and the whole one opened when it was put back. If storage is cleared
  under a paused tab, the family isn't saved again, and a reload starts a new one.
- Switching tabs and closing one in play lost nothing. Quitting the browser at 12× lost 50 minutes,
  which is within the two seconds between saves.
- A double press on "Suggest the same again" and on "Start a new family", at ten sizes. The second
  press never fell on "Undo the skip" or "Start over".
- The keys with Caps Lock, Shift and Ctrl, after an undo, and over "Start a new family?".
