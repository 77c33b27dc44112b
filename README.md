# Someone Stays With the Calf

A small game about a sperm whale family whose food lies deeper than the baby can dive. Left to
themselves they hunt and nap together, and she spends seven to ten hours a day alone. You suggest
who babysits, dives or rests, until she always has company, and a ring round her when orcas come.

It's a web page with no server, written in Stet and drawn on a 2D canvas. Stet's pages are
experimental, and this one has only been tried in Chromium.

    stet run --watch    # serves it at http://127.0.0.1:8080
    stet prove          # proves the rules
    stet test           # needs Node 22.15 or later, and Chromium
    stet release        # writes the site to site/dist

## How to play

- **Suggest.** Press a whale in the sea, or a button on her card, to make a suggestion for the
  present three-hour watch. Press a square of the plan to make one for later today.
- **Read the plan.** The calf's row shows who will be with her, and is striped red where it's
  nobody. It changes with each suggestion. A day with no red is possible, if each sitter eats first.
- **Repeat.** Time stops at each dawn. Suggest the same again, and it becomes a habit.
- **Make a ring.** From the third day, orcas come for 90 minutes a day. She's frightened unless three
  adults are with her. The plan marks the visit, and her frights under it. Nobody is ever hurt.
- **Raise her.** After five days she's grown, takes after her closest companion, and has a new baby
  to mind. How long she was frightened and alone decides how well she guards it. The card at dawn
  shows her last day, and her entry in the diary unfolds to all five. Both say how long she was
  frightened and alone.
- **Undo a skip.** When "Skip to dawn" ends a day, that day's card offers "Undo the skip", unless
  it says that she has grown up.

The keys are 1 to 5 to pick a whale, B, D and R to make a suggestion, and P to play or pause.
The arrow keys go along the calf's row, or a day in the diary, once Tab has reached it.

## Undoing a skip

- **An undo puts the family back as it was when you skipped,** with its clock, whales, suggestions,
  minutes kept, habits, totals and the calf's days. Anything suggested since is dropped. The game is
  then paused, with no card showing, and is saved at once.
- **Growing up is final.** The card that says she has grown up offers no undo. Every other day's
  skip can be undone.
- **Only the latest skip can be undone,** and a day that's played through to dawn has no offer. So
  an undo never takes back a minute that was played, or that passed while you were away.
- **The offer goes with its card,** when that's closed or replaced, or the page is reloaded. Making a
  suggestion doesn't end it.

## Orcas and courage

- **Visits.** On the family's third day they come at 10:00, and then at 19:00, 04:00, 13:00, 22:00,
  07:00, 16:00 and 01:00, and round again, from calf to calf and during absences. The calf starts no
  practice dive from 30 minutes before they arrive until they leave.
- **The ring** holds in each minute of a visit in which three or more adults are company for her.
  Otherwise she's frightened. Either way, the minute is credited to one companion or marked as alone.
- **Guarding.** While orcas are there, a bold whale guards, breaking off any dive or nap. A steady
  one guards whenever she begins a minute at the surface, and a timid one chooses as usual. Of the
  founders, Orla is bold, Brine is timid, and the others are steady.
- **Guarding is babysitting.** It comes after breath and pressing needs, and before a suggestion or
  habit to dive or rest. If Babysit is her plan anyway, she's following that. Otherwise she ranks as
  a volunteer. Her minutes count toward a habit only while Babysit is suggested.
- **A calf grows up bold** with at most 15 minutes frightened and at most 6 hours alone, timid with
  over 90 minutes frightened or over 24 hours alone, and otherwise steady. That never changes.
- **An older save** has no orcas on the day on which it was saved, and later days have their usual
  times. Its adults who aren't founders are steady, and their entries read as they did. The growing
  calf is judged on her totals.

## Choices that the brief left open

- Company means a grown whale who isn't resting, within 60 m of the calf's depth. If there are
  several, the minute goes to whoever is diving with her, then to a sitter by suggestion or habit,
  then to a volunteer, and last to a hunter who is passing or catching her breath.
- "That relative", whom the calf takes after, is the one with the most minutes. A tie goes to the
  elder. Until some adult has a minute with her, she takes after nobody, and can't grow up. In play
  that never holds her back, since someone is always with her in her first 36 minutes.
- The calf's status and the whales' cards tell of the minute that has just passed. So for a visit
  at 19:00, they speak of the ring and of guarding from 19:01 to 20:30.
- Only the whale who's credited with that minute says "since nobody else is".
- A guard's card says "Guarding Coda" on her way up too, unless she's rising for air.
- Once the orcas have come, the plan says when they'll leave, and afterward how the visit went.
  While they're there, if she has been frightened and no more is to come, it ends "the ring will
  hold from now on.", colored as good news.
- At any one window size, the clock's buttons stay where they are. The calf's status is beside them,
  or under them if the sea is less than 620 px wide.
- Picking a whale, in the sea or by her number, closes the card as it always has, and so ends the
  offer to undo. The plan, the buttons on her card and "Suggest the same again" leave it standing.
- An absence that takes in parts of two visits adds up their frightened minutes.
- Every adult who is company takes a place in the ring, guard or not. It's drawn as a fan under the
  surface, and the line that marks the calf's deepest is left out meanwhile.
- The mother takes suggestions too, and gets hungry faster. The eldest is called the grandmother,
  and all the rest are aunts.
- A need may reach 100%, which has no further effect. A whale finishes a practice dive, or sees to
  one pressing need, before she turns to another, so a devoted sitter's gauge can fill.
- There are at most five adults. After that, each grown calf takes the place of the eldest, along
  with her habits.
- Only one arrangement counts for a whale in a watch. Each minute in which she keeps the suggestion
  that stands is added to that task's total. Separate stretches add up, and changing or taking back
  a suggestion leaves the totals as they are. When the watch ends, the task with the largest total
  counts as kept, if that's 20 minutes or more. A tie goes to Babysit, then Dive, then Rest.
- A suggestion lapses when its watch ends, and the totals start again from nothing. Habits never
  fade, and can only be replaced.
- The next sitter starts up 20 minutes before her watch, whatever was planned for the one before.
- While no tab has it in sight, the family lives on by the real clock, even if it was paused. Less
  than 15 minutes doesn't count, and more than a day counts as a day.
- A family waits through any absence for as long as it's exactly as it began: at its first calf's
  first minute, with no suggestion standing. How it came to be there makes no difference.
- The family is saved in the browser, at each move and each minute of play. With two tabs open, the
  one that was last used runs the clock, and the other keeps up with it. Showing, hiding or closing
  the other makes no difference to it.
- A press in either tab goes on from the latest minute played in either. News of play takes a moment
  to cross, so that can cost a tenth of a second's play at most, which is 4 minutes at 12×.
  If a calf grows up in that moment, she stays grown, and the press is dropped.
- A grown calf's five days are saved with the family, never change, and go only with "Start a new
  family". A calf who was already grown in an older save keeps her sentence, with nothing to unfold.
  Each calf adds about 8 KB to the save, so a browser's 5 MB has room for some 600.
- A save that can't be read gives way to a new family, and is set aside under "family.unread".
  If only its latest move can't be read, the family is as it was when the diary last changed, or
  when it was first saved, and that text is set aside under "last_move.unread".

## The rules, and how they're checked

The rules below are proved, apart from what's marked as only tested. The proofs cover each minute
that passes, each suggestion and each "Suggest the same again", with four adults or five, in any
generation. A minute can't crash, unless a count of minutes or of calves outgrows an integer.

Two gaps apply to them all, and are only tested. One is the page: that a press does what it should,
and that what's shown is true. The other is saving: that a family comes back as it was, what an
older save is given, and that two tabs keep in step.

### Breath and diving

- **A whale always has the breath to surface,** with two minutes to spare, whatever is suggested.
  That goes for the calf too. She goes down with full lungs, and each minute under water costs her
  one of air. She has to turn up just when going on down would cut into the spare two. Then she
  rises at full speed until she's out, and gets her breath back.
- **No whale moves more than 80 m up or down in a minute,** even as she grows up. The one exception
  is an older save, made during a dive that began after 05:30 on the calf's fifth day. At dawn she
  starts adult life at the surface, wherever she was.
- **The calf starts a practice dive whenever one is due,** if she and her sitter have full lungs at
  the surface. She starts none while orcas are there or due within 30 minutes, or from 05:30 on her
  fifth day. When one is due, and that one under way at 05:30 goes on as usual, are only tested.
- **The calf is never alone under water.** The companion that she had at the surface stays at her
  depth for the whole dive.
- **The calf can never reach the squid,** and goes no deeper without a teacher. How much practice
  deepens her dives is only tested.

### What a whale chooses

Her needs are hunger and tiredness. Each has a notch on her card, at which it becomes pressing.

- **A whale follows her suggestion, or else her habit,** for the present watch, or for the next if
  she's to babysit in it within 20 minutes. A practice dive that's under way, a pressing need and
  guarding all come first, and she starts no dive or nap for a need under 15%. With air to spare,
  she swims for the depth that her task calls for.
- **A need presses from its notch, and no sooner.** Once it has driven her off, it presses until
  it's 20% below. Nothing keeps her babysitting then, beyond the end of a practice dive. The notch
  is between 60% and 96%, and is higher for a whale who's more willing, or fonder of the calf. Its
  exact place, how fondness grows, and which of two pressing needs comes first are only tested.
- **With no suggestion or habit, she goes by her needs,** unless she's guarding. She finishes a dive
  or a nap that she has begun. If she's with the calf and no other sitter is, she stays for as long
  as her willingness and fondness allow. Otherwise she sees to her greater need from 50%, or joins
  her friend from 15%. The eldest chooses first, so she may leave the calf to a younger sitter who
  then leaves too. How fast needs grow and ease is only tested.

### Suggestions and habits

- **A suggestion is recorded for just that whale and watch,** unless the watch is over. "Suggest the
  same again" suggests what was tried once, in each watch that isn't over and has no suggestion, and
  is offered just when there is such a watch. Neither moves a whale, or alters a total or a habit.
- **The suggestion that she kept longest in a watch counts, whatever is pressed afterward,** if it
  has 20 minutes or more, with ties as above. A minute adds to a task's total only if she spent it
  on that task while it was suggested, and only in the watch that it belongs to.
- **An arrangement becomes a habit when it's kept twice,** with no other kept in between. A habit
  changes only in its watch's last minute, and never in a watch in which no suggestion was kept.

### Company and orcas

- **Every minute is credited to one companion, or marked as alone.** Each minute adds one to exactly
  one total, and a finished day has 1,440. The whale who's credited was within 60 m and not resting,
  and the calf is marked alone only if no whale was. Of several, it goes to the first in the order
  above. Which of two equals gets it is only tested.
- **Orcas keep their timetable.** Each day's visit is set as the day begins, by the times above, and
  nothing moves it.
- **The calf is at the surface throughout every visit,** and each of its minutes counts as
  frightened just when fewer than three adults are company. No other minute does.
- **A whale guards just when her courage calls for it,** no need presses, and Babysit isn't her plan
  anyway. Orcas make no difference to how a timid one chooses. A guard leaves when a need presses,
  and ranks as a volunteer. The founders' courage is only tested.

### Growing up

- **After five days, she has the hunting depth and willingness of the relative with the most
  minutes,** and a tie goes to the elder. The adults who stay keep their natures and habits, and if
  she takes the eldest's place, she has all eight of her watches. Whom she follows is only tested.
- **She never takes after a whale she hasn't been with,** and takes after someone as soon as any
  adult has a minute with her. Every calf but the first has company in her first minute. That the
  first has it within 36 minutes is only tested.
- **Her courage follows from her minutes frightened and alone,** by the limits above, and fewer of
  either never make her more timid. No later minute or suggestion changes an adult's courage.
- **The diary gains one true entry for her,** which no later minute or suggestion changes. It has
  whom she took after, her deepest dive, her courage, whose place she took, and her five whole days.
  Those days add up to its minutes with that relative, alone and frightened. That each day keeps its
  minutes in order is only tested.

### Absences, undoing and starting over

Those on undoing and starting over rely on Stet's model of a page, which is experimental.

- **An absence counts for its whole minutes,** from 15 up to a day, and a shorter one changes
  nothing. Nor does any absence change a family that's as it began. Working out how long you were
  away, that the family lives through just those minutes, and the card's counts of minutes alone and
  frightened are only tested.
- **Opening a save keeps each entry of the diary that's in it,** whatever move or minutes were saved
  after it.
- **An undo restores exactly the family that this tab had when you skipped,** paused and with no
  card. With no offer, it leaves the family alone. That it's saved at once, and that the plan is made
  afresh, are only tested.
- **A skip offers an undo just when no calf grew up in it.** The family that it keeps has the same
  adults, with the same natures and courage, and no undo changes a grown calf's entry.
- **The offer to undo ends with any minute of play in this tab,** and when the tab catches up on an
  absence, a save or another tab. A suggestion leaves it standing, though picking a whale doesn't.
  That a tab catches up before each press is only tested.
- **"Start a new family" always asks first.** That doesn't cover taking up another tab's save, or
  replacing one that can't be read.

### What isn't proved

**Checked as a save is opened.** It's refused if a whale hasn't the breath to surface, the calf is
under water without an escort or on a dive that could last into a visit, two whales share a number,
a day's minutes don't add up, or a fright is outside a visit or counted twice.

**Only tested.** Page tests read back the figures, the plan and the diary, and cover the clock, the
keys, saving, older saves, a second tab, a tab that has slept, and catching up between visits. The
plan's forecast is compared with what then happens. Families of four adults and of five are steered
at random, and compared with a separate, simple reckoning of habits, depths, guards, frights, courage
and each minute's companion. Skips and undos are mixed with suggestions, play, absences and reloads,
and each save is checked in the same way. Two windows are pressed at random during play, and compared
with one plain story. Each card is checked against the minute's credit. Tests measure that a card's
buttons and the help's way out are in view, and that the clock's buttons stay put from 320 to 1280 px.
On the canvas, they check the whales' poses, that the ring is in view, the orcas' path and a few
pixels. The rest has only been looked at.

**Measured by hand,** in two Chromium windows with 550 calves. Play kept to 60 frames a second, and a
press stopped the other window's clock within 60 ms. A browser that can't keep up is slower to pass
on the news: at 18 frames a second, that clock ran on for about 0.2 s after the press, and was set back.

## The code

| In site/src | |
|-|-|
| rules/ | Breath, choices, habits, orcas, the logbook, the family's minute, growing up, the forecast and the save's three parts. It has no vars or views |
| game.stet, visits.stet | The state, its clock and the undo, and saving |
| sea/ | The canvas |
| panel/ | The plan, the whales' cards, the diary and the help |

The page uses Stet's look, icons, dialog, tabs, tooltips, list keys and shortcuts. It leaves out
extra/data_table, since the plan is a timeline with dives drawn across its squares, and has no
records to sort or filter. It also leaves out toasts, since a notice here waits with the paused game
and shows a ribbon of the day.
