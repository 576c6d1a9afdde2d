import ./views/bench { Bench }

view Page() {
  <main class="light">
    <Bench/>
  </main>
}
