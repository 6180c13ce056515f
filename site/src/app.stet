import ./game
import ./views/news { News }
import ./views/orders { Orders }
import ./views/stage { Stage }
import ./views/woodpile { Woodpile }

view Page() {
  <main class="dark game">
    <header class="top"><h1>"Stoking the Hill Kiln"</h1></header>
    <div class="scene">
      <hgroup class="tonight">
        <h2>{game.play.night.title}</h2>
        <p>{game.play.night.advice}</p>
      </hgroup>
      <Stage/>
      <div class="yard">
        <News/>
        <Woodpile/>
      </div>
    </div>
    <Orders/>
  </main>
}
