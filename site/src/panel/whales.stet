// A card for each grown whale, with her needs and what she's doing about them.
import ../game
import ../rules/choice { notch_for }
import ../rules/family { Kin }
import ../rules/names { name_of }
import ../rules/whale { Whale, worst_need }
import ../tints { tint_of }
import ../words
import ./tasks { SuggestButtons }

pub view WhaleCards() {
  <ul class="whales" aria-label="The grown whales">
    for position, whale in game.family.whales key whale.id {
      <WhaleCard whale={whale} kin={game.family.kin_at(position)}/>
    }
  </ul>
}

view WhaleCard(whale: Whale, kin: Kin) {
  live notch = notch_for(whale.nature.willingness, game.family.fondness(whale.id))

  <li style.--tint={tint_of(whale.id)}>
    <div class="who">
      <h3>{whale.name()} " " <small>{kin.name}</small></h3>
      <p class="nature">
        "{words.meters(whale.nature.hunting_depth)} · {words.temperament(whale.nature.willingness)}"
        " · {whale.courage.name} · follows {name_of(whale.friend)}"
      </p>
    </div>
    <SuggestButtons whale={whale}/>
    <p class="doing">{words.status(game.family, whale)}</p>
    <div class="gauges">
      <Gauge
        label="Breath"
        owner={whale.name()}
        percent={whale.body.breath * 100 / whale.body.lungs}
      />
      <Gauge
        label="Hunger"
        owner={whale.name()}
        percent={percent(whale.hunger)}
        notch={percent(@notch)}
      />
      <Gauge
        label="Tiredness"
        owner={whale.name()}
        percent={percent(whale.tiredness)}
        notch={percent(@notch)}
      />
    </div>
  </li>
}

fn percent(need: Int) -> Int { need * 100 / worst_need }

// The notch on a need's gauge is where she'll break any arrangement to see to it.
view Gauge(label: Str, owner: Str, percent: Int, notch: Int? = none) {
  <div class="gauge" class.pressing={notch is some(place) and percent >= place - 10}>
    <span aria-hidden="true">{label}</span>
    <div role="meter" aria-label="{label} of {owner}" aria-valuenow={percent}>
      <div class="level" style.width="{percent}%"></div>
      if notch is some(place) { <div class="notch" style.left="{place}%"></div> }
    </div>
  </div>
}
