# Someone Stays With the Calf

A small game about a sperm whale family whose food lies deeper than the baby can dive. Left to
themselves they hunt and nap together, and she spends about nine hours a day alone. You suggest who
babysits, dives or rests, until she always has company and the family no longer needs you.

It's a web page with no server, written in Stet and drawn on a 2D canvas. Stet's pages are
experimental, and this one has only been tried in Chromium.

    stet run --watch    # serves it at http://127.0.0.1:8080
    stet prove          # proves the rules
    stet test           # needs Node 22.15 or later, and Chromium
    stet release        # writes the site to site/dist

## How to play

- **Suggest.** Press a whale in the sea, or a button on her card, to make a suggestion for the
  present three-hour watch. Press a square of the plan to make one for later today.
- **Read the plan.** The calf's row shows who will be with her, and is striped red where it's
  nobody. It changes with each suggestion. A day with no red is possible, if each sitter eats first.
- **Repeat.** Time stops at each dawn. Suggest the same again, and it becomes a habit.
- **Raise her.** After five days she's grown, takes after her closest companion, and has a new baby
  to mind.

The keys are 1 to 5 to pick a whale, B, D and R to make a suggestion, and P to play or pause.

## Choices that the brief left open

- Company means a grown whale who isn't resting, within 60 m of the calf's depth. If there are
  several, the minute goes to whoever is diving with her, then to a sitter by suggestion or habit,
  then to a volunteer, and last to a hunter who is passing or catching her breath.
- "That relative", whom the calf takes after, is the one with the most minutes. A tie goes to the
  elder. Until some adult has a minute with her, she takes after nobody, and can't grow up. In play
  that never holds her back, since hunters come up to breathe beside her.
- The mother takes suggestions too, and gets hungry faster. The eldest is called the grandmother,
  and all the rest are aunts.
- There are at most five adults. After that, each grown calf takes the place of the eldest, along
  with her habits.
- Only one arrangement counts for a whale in a watch. Each minute in which she keeps the suggestion
  that stands is added to that task's total. Separate stretches add up, and changing or taking back
  a suggestion leaves the totals as they are. When the watch ends, the task with the largest total
  counts as kept, if that's 20 minutes or more. A tie goes to Babysit, then Dive, then Rest.
- A suggestion lapses when its watch ends, and the totals start again from nothing. Habits never
  fade, and can only be replaced.
- The next sitter starts up 20 minutes before her watch, whatever was planned for the one before.
- While the page is closed or hidden, the family lives on by the real clock, even if it was paused.
  Less than 15 minutes doesn't count, and more than a day counts as a day.
- The family is saved in the browser. With two tabs open, the one that was last used runs the clock.

## The rules, and how they're checked

The rules are in site/src/rules, which has no vars or views. These are proved, for every call that
returns:

- **A whale always has the breath to surface,** with two minutes to spare, whatever is suggested.
  Each minute under water costs her one of air, and once she has had to turn up, she rises at full
  speed until she's out. That goes for the calf too.
- **Every minute is credited to one companion, or marked as alone.** Each minute adds one to exactly
  one total, and a finished day has 1,440. The whale who's credited was within 60 m and not resting,
  and the calf is marked alone only if no whale was. Which of several gets it is only tested.
- **Left alone, a whale follows her habit,** and with a suggestion she follows that. The exceptions
  are a pressing need, a practice dive that's under way, and a dive or a nap that she hardly needs.
  No arrangement keeps a starving or worn-out whale babysitting, beyond the end of a practice dive.
  What she does with no plan, and that she's given the right watch's plan, are only tested.
- **The suggestion that's most kept in its watch counts, whatever is pressed afterward,** if it has
  20 minutes or more, with ties as above. A minute adds to a task's total only if she spent it on
  that task while it was suggested. Making, changing, repeating or taking back a suggestion alters
  no total.
- **An arrangement becomes a habit when it's kept twice,** with no other kept in between, and a
  watch in which no suggestion was kept never makes or changes a habit. For this rule and the last,
  that the family notes each minute in the right watch, and closes it on time, is only tested.
- **The calf can never reach the squid,** and goes no deeper without a teacher. That her teacher is
  her companion, and that practice does deepen her dives, are only tested.
- **The grown calf has the hunting depth and willingness of a relative with the most minutes,** and
  the adults who stay keep their natures and habits. That this happens after five days is only
  tested.
- **She never takes after a whale she hasn't been with,** and takes after someone as soon as any
  adult has a minute with her. That the panel says so is only tested.

Everything else is only tested. That includes the forecast, which is compared with what then
happens, saving, opening older saves, catching up between visits, and the figures, lanes and ribbons
in the panel, which page tests read back. On the canvas, tests check the whales' poses and a few
pixels, and the rest has only been looked at.

## The code

| In site/src | |
|-|-|
| rules/ | Breath, choices, habits, the logbook, the family's minute, growing up and the forecast |
| game.stet, visits.stet | The state and its clock, and saving |
| sea/ | The canvas |
| panel/ | The plan, the whales' cards, the diary and the help |

The page uses Stet's look, icons, dialog, tabs, tooltips and shortcuts. It leaves out
extra/data_table, since the plan is a timeline with dives drawn across its squares, and has no
records to sort or filter. It also leaves out toasts, since a notice here waits with the paused game
and shows a ribbon of the day.
