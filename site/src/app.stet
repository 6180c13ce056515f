import widgets/dialog
import widgets/tooltips
import ./game
import ./keys
import ./rules/market
import ./rules/play { Play }
import ./views/dawn { Dawn }
import ./views/news { News }
import ./views/orders { Orders }
import ./views/page_height
import ./views/stage { Stage }
import ./views/top_bar { TopBar }
import ./views/woodpile { Woodpile }

// A fresh firing would mend every pot, so one that's under way is only replaced if the player
// agrees.
claim before game.start(_, _) {
  Play.is_under_way returned false or dialog.confirm(title: "Abandon this firing?") returned true
}

claim never uses Play.new except [game.start, game.first_play]

view Page() {
  <main
    class="dark game"
    style.min-height="{page_height.least.whole}px"
    on.keydown={keys.press(event)}
    on.keyup={keys.release(event)}
  >
    <TopBar/>
    if game.play.is_kiln_open() { <Dawn/> } else { <Stoking/> }
    <dialog.ConfirmDialog/>
    <tooltips.Tooltips/>
  </main>
}

view Stoking() {
  <div class="scene">
    <hgroup
      class="tonight"
      class.gone={game.play.daylight() > 0.0}
      style.min-height="{page_height.least.tonight}px"
    >
      <h2>{game.play.night.title}</h2>
      <p>{game.play.advice()}</p>
    </hgroup>
    <Stage/>
    <div class="yard">
      <News/>
      if game.is_stacking { <StackingChoices/> } else { <StokingChoices/> }
    </div>
  </div>
  <Orders/>
}

view StokingChoices() {
  <div class="choices">
    <button
      class.primary={market.pots_to_improve(game.firing) == 0}
      disabled={game.play.ended_at is not none}
      on.click={game.wait_for_dawn()}
    >
      "Wait for dawn"
    </button>
    if game.play.can_stack() {
      <button on.click={game.begin_stacking()}>"Stack the kiln"</button>
    }
    <Woodpile/>
  </div>
}

// "Put them back" goes where the woodpile was, out of reach of a second tap on "Stack the kiln".
view StackingChoices() {
  <div class="choices stacking">
    <button class="primary" on.click={game.end_stacking()}>"Done"</button>
    <button on.click={game.put_pots_back()}>"Put them back"</button>
  </div>
}
