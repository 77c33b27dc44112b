# Someone Stays With the Calf

This is a small game about a sperm whale family whose food lies deeper than the baby can dive. Left
to themselves they hunt and nap together, and she spends seven to ten hours a day alone. You suggest
who babysits, dives or rests, so that she always has company, and a ring round her when orcas come.
After five days she's grown, and helps to mind the next baby.

It's a web page with no server, written in Stet and drawn on a 2D canvas. Stet's pages are
experimental, and this one has only been tried in Chromium.

    stet run --watch    # serves it at http://127.0.0.1:8080
    stet prove          # proves the rules
    stet test           # needs Node 22.15 or later, and Chromium
    stet release        # writes the site to site/dist

## A first game

A day runs from 06:00 to 06:00, in eight watches of three hours. The plan, which is beside or below
the sea, has a row for each whale and a square for each of an adult's watches. The calf's row shows
who will be with her, and is striped red where it's nobody.

1. Open the page. A card says "Coda can’t follow them down". Under the plan, the forecast says "As
   things stand, she’ll be alone for 9 h 28 min before dawn, starting at 07:48."
2. Press each of these squares once, to suggest Babysit: Tansy at 06:00 and 18:00, Marea at 09:00
   and 21:00, Brine at 12:00 and 00:00, and Orla at 15:00 and 03:00. The forecast now says "As
   things stand, she’ll be alone for 45 min before dawn, starting at 11:25."
3. Press "Skip to dawn", which is the sunrise beside the clock. The card says "Coda was alone for 45
   min", and "Day 1 is over, and she can dive to 187 m. The family has no habits yet."
4. Press "Suggest the same again", and then "Skip to dawn". The card says "Coda was alone for 1 h 25
   min", and "Day 2 is over, and she can dive to 288 m. The family has 8 habits." The forecast adds
   "Orcas come at 10:00. As things stand, the ring will hold."
5. Press "Skip to dawn" three more times, and leave the rest to their habits. The card says "Coda
   has grown up", and "Tansy kept her company the most. Like her, Coda hunts at 800 m, and is devoted
   with babies. She was frightened for 53 min and alone for 4 h 22 min in all, and grew up steady."
   It ends "Now there’s a new baby, Wren."

You can do better. A day with no red is possible, if each sitter dives in the watch before hers.

## The controls

- The clock's buttons play, pause and set the pace, which is three minutes a second at 1×. Time
  stops at each dawn.
- Each press of a square moves its suggestion on, from Babysit to Dive, Rest and none. To make one
  for the present watch, you can also use the buttons on a whale's card, or pick her in the sea.
- The keys 1 to 5 pick a whale, and Escape lets her be. B, D and R make a suggestion for her, and P
  plays or pauses. The arrow keys go along the calf's row, or a day in the diary, once Tab has
  reached it.

## The rules

Each subject says which of its rules are proved, and which are only tested. The proofs cover every
minute and every suggestion, with four adults or five, in any generation. They also show that a
minute can't crash, unless a count of minutes or of calves outgrows an integer. For every rule, it's
only tested that a press does what it should, that the page shows the truth, and that a saved family
comes back as it was.

### Breath and diving

These rules are proved.
- Every whale, the calf too, always has the breath to surface with two minutes to spare, whatever is
  suggested. She goes down with full lungs, and each minute under water costs her one of air. She
  has to turn up just when going on down would cut into the spare two. Then she rises at full speed
  until she's out, and gets her breath back.
- No whale moves more than 80 m up or down in a minute, even as she grows up. The one exception is
  under "Older saves".
- The calf starts a practice dive whenever one is due, if she and her sitter have full lungs at the
  surface. She starts none from 30 minutes before orcas come until they leave, so she's at the
  surface throughout a visit. Nor does she start one from 05:30 on her fifth day.
- The calf is never alone under water. Her companion stays at her depth for the whole dive.
- The calf goes no deeper without a teacher, and can never reach the squid.

It's only tested when a practice dive is due, how much deeper each one goes, and that one which is
under way at 05:30 on her fifth day is finished.

### What a whale chooses

Her needs are hunger and tiredness. It's proved that in each minute she does the first of these that
applies, and that with air to spare, she swims for the depth that it calls for.
1. She finishes a practice dive that she's on with the calf.
2. She sees to a need that presses. A need presses from the notch on her card, and no sooner. Once
   it has driven her off, it presses until it's 20% below. The notch is between 60% and 96%, and is
   higher for a whale who's more willing, or fonder of the calf.
3. She guards the calf, if orcas are there and she dares. A bold whale breaks off any dive or nap, a
   steady one guards whenever she begins a minute at the surface, and a timid one chooses as if no
   orcas were there. Guarding is babysitting, so if Babysit is her plan anyway, she's following that.
4. She follows her plan, which is her suggestion for the present watch, or else her habit. If she's
   to babysit in the next watch, that takes over 20 minutes before it. She starts no dive or nap for
   a need under 15%.
5. She finishes a dive or a nap that she has begun.
6. If she's with the calf and no other sitter is, she stays for as long as her willingness and
   fondness allow. The eldest chooses first, so she may leave the calf to a younger sitter who then
   leaves too.
7. She sees to her greater need from 50%, or joins her friend's dive or nap from 15%. Otherwise she
   lolls at the surface.

These rules are only tested.
- The eldest is called the grandmother, one is the mother, and the rest are aunts. Of the founders,
  Orla is bold, Brine is timid, and the others are steady.
- Needs grow until she feeds or naps, and the mother gets hungry fastest. Fondness grows with time
  in the calf's company, and each point of it or of willingness moves her notch by 0.3%.
- If both needs come to press at once, hunger is first. She sees to one before she turns to the
  other, so a devoted sitter's gauge can fill. A need of 100% has no further effect.

### Suggestions and habits

These rules are proved.
- A suggestion is for any one adult, in a watch of today's that isn't over, and lapses as that ends.
- Each minute of the watch that she spends on the suggested task is added to that task's total.
  Separate stretches add up, and no suggestion moves a whale, or alters a total or a habit.
- When the watch ends, the task with the largest total counts as kept, if that's 20 minutes or more.
  A tie goes to Babysit, then Dive, then Rest. The totals then start again from nothing.
- A task that's kept twice in the same watch, with no other kept in between, becomes her habit as
  that watch ends. Habits never fade, and can only be replaced.
- "Suggest the same again" suggests what has been kept once, in each watch that isn't over and has
  no suggestion. It's offered just when there is such a watch.

### Company

These rules are proved.
- An adult is company if she's within 60 m of the calf's depth, and isn't resting.
- Every minute is credited to one adult who is company, or marked as alone if none is. So each
  minute adds one to exactly one total, and a finished day has 1,440.
- Of several adults, the minute goes to whoever is diving with her, then to a sitter by suggestion
  or habit, then to a volunteer or a guard, and last to a hunter who is passing or catching her
  breath.

It's only tested that of two equals, she keeps the one she has, or else goes to the more willing.

### Orcas

Nobody is ever hurt. These rules are proved.
- Orcas come for 90 minutes a day, from the family's third day. They come at 10:00, and on the next
  days at 19:00, 04:00, 13:00, 22:00, 07:00, 16:00 and 01:00, and round again from calf to calf.
  Each day's visit is set at dawn, and nothing moves it.
- The ring holds in each minute of a visit in which three or more adults are company, whether or not
  they're guarding. She's frightened in its other minutes, and at no other time.

### Growing up

These rules are proved.
- After five days, the calf becomes an adult with the hunting depth and willingness of the relative
  who has the most minutes with her. A tie goes to the elder. Until some adult has a minute with
  her, she takes after nobody, and can't grow up. Every calf but the first has company in her first
  minute.
- She grows up bold with at most 15 minutes frightened and at most 6 hours alone, timid with over 90
  minutes frightened or over 24 hours alone, and otherwise steady. Fewer of either never make her
  more timid. No adult's nature or courage ever changes.
- There are at most five adults. After that, each grown calf takes the place of the eldest, along
  with her habits in all eight watches. The adults who stay keep theirs.
- The diary gains one true entry for her, which no later minute or suggestion changes. It has whom
  she took after, her deepest dive, her courage, whose place she took, and her five whole days.
  Those days add up to its minutes with that relative, alone and frightened.

It's only tested that the first calf has company within 36 minutes, whom a grown calf follows as her
friend, and that each day keeps its minutes in order.

### Undoing a skip, and starting over

These rules are proved, by way of Stet's model of a page, which is experimental.
- The card of a day that's skipped offers "Undo the skip", unless a calf grew up in it. Growing up
  is final, so no undo changes who the adults are, their natures or courage, or a grown calf's entry.
- An undo puts the family back exactly as this window had it when you skipped, which drops anything
  that you've suggested since. The game is then paused, with no card showing.
- The offer ends with any minute that's played, and when the window catches up on an absence, a save
  or another window. So only the latest skip can be undone, and a day that's played through has no
  offer. Making a suggestion leaves it standing.
- "Start a new family" always asks first.

These rules are only tested.
- The offer goes with its card, when that's closed or replaced, or the page is reloaded. Picking a
  whale, in the sea or by her number, closes the card.
- After an undo, the family is saved at once, and the forecast is made afresh.
- Starting over forgets the family's habits and its diary.

### Absences

These rules are proved.
- An absence counts for its whole minutes, from 15 up to a day. A longer one counts as a day, and a
  shorter one changes nothing.
- A family waits through any absence just while it's as it began, however it came to be there. That
  means at its first calf's first minute, with no suggestion standing.

These rules are only tested.
- An absence is the time in which no window has the family in sight. The family lives through it by
  the real clock, even if it was paused, and orcas come as usual.
- A card then says how long she was alone and frightened, adding up any parts of two visits.

### Saving

It's proved that opening a save keeps each entry of the diary that's in it, whatever was saved after
it. These rules are only tested.
- The family is saved in the browser at each move, which is a press that changes it or sets its
  clock going, and at each minute of play. Each grown calf adds about 8 KB, so a browser's 5 MB has
  room for some 600. If it's full, play goes on, and is saved once there's room.
- The save has three parts. The key "family" has the whole story as of the diary's last change, or
  the first save. "last_move" has the family at the latest move or dawn since then, and
  "last_played" has the latest minute.
- If "family" can't be read, a new family takes its place, and the card says so. If one of the other
  two can't be read, the game opens with no notice from the part before it, and what came after is
  lost. Unreadable text is set aside at the next save, under a key such as "family.unread".

Some rules are also checked whenever a save is opened. It can't be read if a whale hasn't the breath
to surface, the calf is under water without an escort or on a dive that could last into a visit, two
whales share a number, a day's minutes don't add up, or a fright is outside a visit or counted twice.

### Older saves

These rules are only tested.
- A save from before there were orcas has none on the day on which it was saved, and the usual
  timetable after that. Its adults who aren't founders are steady, and the growing calf is judged on
  her totals.
- A calf who was grown before the diary kept her days, or her courage, has an entry without them.
- An older save may be in the middle of a dive that began after 05:30 on the calf's fifth day. At
  dawn she then starts adult life at the surface, however deep she was.

### Several windows

These rules are only tested, and hold for tabs too.
- The window that was last used runs the clock, and the others keep up with it. Showing, hiding or
  closing another makes no difference to it.
- A press in any window goes on from the latest minute that was played in any. The news takes a
  moment to cross, so a press can lose a tenth of a second's play, which is 4 minutes at 12×. A slow
  browser can lose more. With 550 calves in Chromium, the other window's clock was measured to stop
  within 60 ms at 60 frames a second, and after about 0.2 s at 18.
- If a calf grows up in that moment, she stays grown, and the press is dropped.

### What the page shows

These rules are only tested.
- The forecast is exactly what will happen if nothing more is suggested. The plan marks each visit
  in black, and her frights in yellow under her row.
- Once orcas have come, the forecast says when they'll leave, and afterward how the visit went.
  While they're there, if she has been frightened and no more is to come, it ends "the ring will
  hold from now on.", colored as good news.
- The calf's status and the whales' cards tell of the minute that has just passed. So for a visit at
  19:00, they speak of the ring and of guarding from 19:01 to 20:30.
- Only the whale who's credited with that minute says "since nobody else is". A guard's card says
  "Guarding Coda" on her way up too, unless she's rising for air.
- The card on which a calf grows up shows her last day, and her entry in the diary unfolds to all
  five. Both say how long she was frightened and alone.
- At any one window size, the clock's buttons stay where they are. The calf's status is beside them,
  or under them if the sea is less than 620 px wide.
- The ring is drawn as a fan under the surface, and the line that marks the calf's deepest is left
  out during a visit. Of the canvas, tests check the whales' poses, the ring, the orcas' path and a
  few pixels. The rest has only been looked at.

## Known limits

- Two short spells, one away and one in sight, can add up to an absence when a second window opens.
- A computer's sleep isn't an absence if the page stays in sight.
- After a fast clock is corrected, absences don't count until the next move.
- A double press on "Skip to dawn" skips two days.
- A long card scrolls on a very small phone.
- Pressing a tilted whale's name may not pick her.
- Forced colors blank the ribbons and the gauges.

## The code

It's all in site/src, where game.stet has the state, its clock and the undo. rules/ has the rules and
their claims, with no vars or views. saving/ saves, keeps up with other windows and times absences.
sea/ paints the canvas, and panel/ has the plan, the whales' cards, the diary and the help.

Tests sit beside the code. They share the page's steps in helpers.tests, and their stories in
rules/stories.tests. first_game.tests plays the game above, and site/fixtures has saves that earlier
versions wrote. Some tests steer a family, mix skips with undos, or press two windows at random, and
compare the result with a plain account. Those accounts and the spec functions are kept apart from
the code that they check, however alike they look, so that one slip can't change both.

The page uses Stet's look, icons, dialog, tabs, tooltips, list keys and shortcuts. It leaves out
extra/data_table, since the plan is a timeline with dives drawn across its squares, and has no
records to sort or filter. It also leaves out toasts, since a card here waits with the paused game
and shows a ribbon of the day.
