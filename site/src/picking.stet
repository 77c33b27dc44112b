// The whale that the player has picked out, and the bar that takes suggestions for her.
import icons { Icon }
import ./game
import ./panel/tasks { SuggestButtons }
import ./rules/names { WhaleId }
import ./tints { tint_of }
import ./words

var picked_id: WhaleId? = none

// The bar and a notice share the foot of the picture, so a notice puts the bar away.
pub live picked = if game.notice is none { game.family.find(@picked_id) } else { none }

pub fn pick(id: WhaleId?) {
  @picked_id = id
  if id is not none { game.dismiss_notice() }
}

pub view PickedBar() {
  if @picked is some(whale) {
    <aside class="picked" aria-label="The picked whale" style.--tint={tint_of(whale.id)}>
      <p><b>{whale.name()}</b> " {words.status(game.family, whale)}"</p>
      <SuggestButtons whale={whale}/>
      <button class="ghost icon small close" aria-label="Let her be" on.click={pick(none)}>
        <Icon name={icons.x}/>
      </button>
    </aside>
  }
}
