import ./stage { Stage }

view Page() {
  <main class="game dark">
    <div class="stage"><Stage/></div>
  </main>
}
