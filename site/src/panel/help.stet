// How the family works, for anyone who wants more than the welcome gave.
import icons { Icon }
import widgets/dialog { Dialog }
import ../game
import ../keys { KeyList }
import ../rules/clock { days_of_childhood }
import ../rules/company { company_range, smallest_ring }
import ../rules/courage { limits_of_bold, limits_of_steady }
import ../rules/orcas { minutes_a_visit, minutes_of_warning }
import ../rules/routine { minutes_to_count }

pub view Help() {
  var is_open = false

  fn open() {
    game.pause()
    @is_open = true
  }

  <button class="ghost icon small" aria-label="How to play" on.click={open()}>
    <Icon name={icons.circle_question_mark}/>
  </button>
  if @is_open {
    <Dialog class="help" aria-label="How to play" on.close={@is_open = false}>
      <h2 tabindex="-1" autofocus>"How to play"</h2>
      <Rules/>
      <details><summary>"Keys"</summary><KeyList/></details>
      <footer>
        <button class="primary" on.click={@is_open = false}>"Back to the sea"</button>
      </footer>
    </Dialog>
  }
}

view Rules() {
  <p>
    <b>"Keep her company. "</b>
    "The calf has company when a grown whale is within {company_range} m of her depth, and isn’t "
    "resting. Her row in the plan shows who that will be, and is striped red where it’s nobody. "
    "The other rows show each whale’s dives, with her naps as pale bars."
  </p>
  <p>
    <b>"Suggest gently. "</b>
    "Press a whale, or a button on her card, to make a suggestion for this watch. Press the plan "
    "to make one for later. She’ll break off when her hunger or tiredness reaches its notch, so "
    "send her to dive before her turn. She always comes up for air in time."
  </p>
  <p>
    <b>"Mind their affections. "</b>
    "Each whale likes to dive and nap when her friend does. A devoted one puts up with more for "
    "the calf than a reluctant one, and they all grow fonder with time spent together."
  </p>
  <p>
    <b>"Make habits. "</b>
    "In each watch, the minutes that a whale keeps each suggestion add up, even if you change it "
    "or take it back. When the watch ends, the one she kept longest counts, if it has "
    "{minutes_to_count} minutes or more. A tie goes to Babysit, then Dive, then Rest. If the same "
    "one counts in that watch on two days, with no other in between, it becomes her habit. While "
    "you’re away, the family lives on by the real clock, for up to a day."
  </p>
  <p>
    <b>"Make a ring. "</b>
    "From the family’s third day, orcas come for {minutes_a_visit} minutes a day, at the time that’s "
    "marked black on the plan. The calf starts no dive from {minutes_of_warning} minutes before. "
    "She’s frightened in each minute in which fewer than {smallest_ring} adults are with her, and "
    "that’s marked yellow under her row. Nobody is ever hurt."
  </p>
  <p>
    <b>"Know their courage. "</b>
    "While orcas are there, a bold whale breaks off any dive or nap to guard the calf. A steady one "
    "guards once she’s at the surface, and a timid one carries on as usual. Guarding is babysitting. "
    "It comes before a suggestion or habit to dive or rest, but after breath and a need at its "
    "notch, and only counts toward a habit while Babysit is suggested."
  </p>
  <p>
    <b>"Raise her. "</b>
    "The calf practices dives with her sitter. After {days_of_childhood} days she’s grown, with "
    "the hunting depth and willingness of whoever was with her most. She’ll be bold if she was "
    "frightened for at most {limits_of_bold.frightened} minutes in all, and alone for at most "
    "{limits_of_bold.alone / 60} hours. She’ll be timid if she was frightened for over "
    "{limits_of_steady.frightened} minutes, or alone for over {limits_of_steady.alone / 60} hours. "
    "Otherwise she’ll be steady."
  </p>
  <p>
    <b>"Undo a skip. "</b>
    "When “Skip to dawn” ends a day, that day’s card offers “Undo the skip”. It puts the family "
    "back as it was when you skipped, and drops anything that you’ve suggested since. Only the "
    "latest skip can be undone, and only until its card is closed or replaced, or the page is "
    "reloaded. Growing up is final, so the card that says she has grown up offers no undo."
  </p>
}
