import widgets/tooltips
import ./counter/counter { Counter }
import ./desk
import ./ledger/ledger { Ledger }
import ./rules/week { Weekday }
import ./street/window { OfficeWindow }

view Page() {
  <div class="office light">
    <header class="masthead">
      <h1>"Before the Correction Dries"</h1>
      <p class="today">
        "Withy Cross Records Office · {desk.game.today.title}, day {Int(desk.game.today) + 1} of {Weekday.all.size}"
      </p>
    </header>
    <main>
      <OfficeWindow/>
      <Counter/>
      <Ledger/>
    </main>
    <tooltips.Tooltips/>
  </div>
}
