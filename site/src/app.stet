import ./counter/counter { Counter }
import ./desk
import ./ledger/ledger { Ledger }
import ./rules/week { Weekday }
import ./story/scenery
import ./street/street { Street }

view Page() {
  <div class="office light">
    <header class="masthead">
      <h1>"Before the Correction Dries"</h1>
      <p class="today">
        "Withy Cross Records Office · {desk.game.today.title}, day {Int(desk.game.today) + 1} of {Weekday.all.size}"
      </p>
    </header>
    <main>
      <section class="window"><Street looks={scenery.street(desk.register.entries())}/></section>
      <Counter/>
      <Ledger/>
    </main>
  </div>
}
