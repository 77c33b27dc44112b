// Where the calf's minutes have gone, and so whom she's growing up to resemble, and how bravely.
import ../game
import ../rules/lineage { earned_courage, mentor }
import ../rules/names { WhaleId }
import ../tints { tint_of }
import ../words

pub view Closeness() {
  live logbook = game.family.logbook
  live calf = game.family.calf.name()
  live companions: List<WhaleId?> = game.family.whales.map(whale => some(whale.id)) + [none]

  <section aria-label="{@calf}’s life so far">
    if mentor(game.family) is some(closest) {
      <p class="takes-after">
        "{@calf} is taking after "
        <b style.color={tint_of(closest.id)}>{closest.name()}</b>
        ", who {words.describe_nature(closest.nature)}."
      </p>
    } else {
      <p class="takes-after">"{@calf} will grow up like whoever spends the most time with her."</p>
    }
    <div class="shares" aria-hidden="true">
      for i, companion in @companions key i {
        <span
          style.flex-grow={@logbook.minutes_with(companion)}
          style.background-color={tint_of(companion)}
        ></span>
      }
    </div>
    <ul class="totals">
      for i, companion in @companions key i {
        <li>
          <span style.color={tint_of(companion)}>{words.companion_name(companion)}</span>
          " {words.duration(@logbook.minutes_with(companion))}"
        </li>
      }
    </ul>
    <p class="courage">
      "She has been frightened for {words.duration(@logbook.minutes_frightened())}. "
      "On her totals so far, she’d grow up " <b>{earned_courage(game.family).name}</b> "."
    </p>
  </section>
}
