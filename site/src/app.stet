import ./counter/counter { Counter }
import ./desk
import ./ledger/ledger { Ledger }
import ./story/scenery
import ./street/street { Street }

view Page() {
  <div class="office light">
    <header class="masthead">
      <h1>"Before the Correction Dries"</h1>
    </header>
    <main>
      <section class="window"><Street looks={scenery.street(desk.register.entries())}/></section>
      <Counter/>
      <Ledger/>
    </main>
  </div>
}
