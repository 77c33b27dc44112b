// Everything beside the sea.
import widgets/tabs
import ./closeness { Closeness }
import ./diary { Diary }
import ./help { Help }
import ./plan { Plan }
import ./whales { WhaleCards }

table Sheet | label: Str {
  today     | "Today"
  diary     | "Diary"
}

pub view Panel() {
  var sheet = Sheet.today

  <section class="panel" aria-label="The family">
    <header>
      <h1>"Someone Stays With the Calf"</h1>
      <tabs.Tabs
        id="sheets"
        aria-label="Pages"
        items={Sheet.all}
        selected={@sheet}
        on.select={@sheet = value}
      >
        view label(item) { {item.label} }
      </tabs.Tabs>
      <Help/>
    </header>
    <tabs.Panel id="sheets" class="sheet">
      match @sheet {
        :today => {
          <Plan/>
          <WhaleCards/>
          <Closeness/>
        }
        :diary => <Diary/>
      }
    </tabs.Panel>
  </section>
}
