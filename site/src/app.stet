import widgets/tooltips { Tooltips }
import ./controls { Controls }
import ./game
import ./panel/rota { Rota }
import ./panel/whales { WhaleCards }
import ./sea/sea { Sea }
import ./words

view Page() {
  <main class="dark">
    <section class="stage" aria-label="The sea">
      <Sea/>
      <header>
        <p class="company" class.alone={game.family.companion is none}>
          {words.calf_status(game.family)}
        </p>
        <Controls/>
      </header>
    </section>
    <section class="panel" aria-label="The family">
      <h1>"Someone Stays With the Calf"</h1>
      <Rota/>
      <WhaleCards/>
    </section>
    <Tooltips/>
  </main>
}
