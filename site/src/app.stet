import ./map/base_map { BaseMap }

view Page() {
  <div class="app dark">
    <header class="top"><h1>"One Door at a Time"</h1></header>
    <main class="board"><BaseMap/></main>
  </div>
}
