// The album of endings that the player has found.
import widgets/tabs
import ../game
import ../story/courtyard { Plight, plights_of }
import ../story/household { Household }
import ./paper { MotifIcon }
import ./picture { Picture }

const ending_count = Household.all.sum(household => plights_of(household).size)

pub view Endings() {
  var shown = Household.shen

  <section class="chapter" aria-label="Your album">
    <h2>"Your album"</h2>
    <p>"You have found {game.endings_found.size} of {ending_count} endings."</p>
    <div class="album">
      <tabs.Tabs
        id="album"
        aria-label="Households"
        items={Household.all}
        selected={@shown}
        on.select={@shown = value}
      >
        view label(household) { {household.title} }
      </tabs.Tabs>
      <tabs.Panel id="album">
        <ul key={@shown}>
          for i, plight in plights_of(@shown) key i { <Plate plight={plight}/> }
        </ul>
      </tabs.Panel>
    </div>
  </section>
}

view Plate(plight: Plight) {
  situation = plight.situation()

  <li>
    if game.endings_found.get(plight) is some(attempt) {
      design = attempt.design

      <div class="plate lamp-{situation.mood.name}"><Picture plight={plight}/></div>
      <header>
        <h3>{situation.ending_title}</h3>
        <span role="img" aria-label={design.cuts.map(motif => motif.meaning).join(", ")}>
          for i, motif in design.cuts key i { <MotifIcon motif={motif}/> }
        </span>
      </header>
      <p>{situation.ending}</p>
      <p class="found-in">"Found in {attempt.opening.title}"</p>
    } else {
      <div class="plate shuttered"></div>
      <p class="unfound">
        if situation.mood == :happy { "The happy ending, still to find" } else { "Still to find" }
      </p>
    }
  </li>
}
