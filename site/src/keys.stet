// The keyboard's shortcuts.
import widgets/shortcuts { Command, Keys }
import ./game
import ./picking
import ./rules/routine { Task }

type Order = pick(position: Int) | suggest(Task) | play_or_pause | let_be

const number_keys: List<Keys> = ["1", "2", "3", "4", "5"]

var listener = shortcuts.Listener()

live commands = picks() + [
  Command { id: Order.suggest(:babysit), label: "Suggest that she babysits", keys: "b" },
  Command { id: Order.suggest(:dive), label: "Suggest that she dives", keys: "d" },
  Command { id: Order.suggest(:rest), label: "Suggest that she rests", keys: "r" },
  Command { id: Order.let_be, label: "Let her be", keys: "escape" },
  Command { id: Order.play_or_pause, label: "Play or pause", keys: "p" },
]

fn picks() -> List<Command<Order>> {
  List.filled_by(game.family.whales.size, i => Command {
    id: Order.pick(i),
    label: "Pick {game.family.whales[i].name()}",
    keys: number_keys[i],
  })
}

pub fn press(event: KeyEvent) {
  order = @listener.press(event, @commands) else return

  // A second press undoes most orders, so a key that's held counts once.
  if event.repeat { return }
  match order {
    :pick(position) => picking.pick(game.family.whales[position].id)
    :suggest(task) => if picking.picked is some(whale) { game.toggle_now(whale.id, task) }
    :play_or_pause => game.toggle_playing()
    :let_be => picking.pick(none)
  }
}

pub view KeyList() { <shortcuts.Sheet commands={@commands}/> }
