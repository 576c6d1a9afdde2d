import ./story/household { Household }
import ./views/bench { Bench }
import ./views/house { House }

view Page() {
  <main class="light">
    <div class="courtyard">
      <Bench/>
      for household in Household.all { <House household={household}/> }
    </div>
  </main>
}
