// The words that stand with the blank paper, until the first cut.
pub view Welcome() {
  <div class="welcome">
    <p>"New Year is near."</p>
    <p>"You are cutting paper for four neighbors’ windows."</p>
    <p>"Whichever course you cut, all four households will take it."</p>
    <p><b>"Can six cuts make them all happy?"</b></p>
  </div>
}
