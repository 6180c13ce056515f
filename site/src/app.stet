import ./views/stage { Stage }

view Page() {
  <main class="dark game">
    <header class="top"><h1>"Stoking the Hill Kiln"</h1></header>
    <div class="scene"><Stage/></div>
  </main>
}
