import widgets/dialog { ConfirmDialog }
import widgets/tooltips { Tooltips }
import ./controls { Controls }
import ./game
import ./keys
import ./notices { NoticeCard }
import ./panel/panel { Panel }
import ./picking { PickedBar }
import ./saving/saving { Saving }
import ./sea/sea { Sea }
import ./words

// Whatever starts the family over has asked first.
claim before game.start_over() { dialog.confirm returned true }

view Page() {
  <main class="dark" on.keydown={keys.press(event)}>
    <section class="stage" aria-label="The sea">
      <Sea/>
      <header>
        <p
          class="company"
          class.alone={game.family.companion is none}
          class.frightened={game.family.logbook.today.plight() is some(:frightened)}
        >
          {words.calf_status(game.family)}
        </p>
        <Controls/>
      </header>
      <NoticeCard/>
      <PickedBar/>
    </section>
    <Panel/>
    <Saving/>
    <ConfirmDialog/>
    <Tooltips/>
  </main>
}
