import widgets/dialog
import widgets/tooltips
import ./counter/counter { Counter }
import ./desk
import ./ending/remembered { Remembered }
import ./ledger/ledger { Ledger }
import ./rules/week { Weekday }
import ./street/window { OfficeWindow }

// A finished town is never thrown away unless the player agrees.
claim before desk.begin_again() { dialog.confirm returned true }

live today = if desk.phase == :over {
  "Sunday"
} else {
  "{desk.game.today.title}, day {Int(desk.game.today) + 1} of {Weekday.all.size}"
}

view Page() {
  <div class="office light">
    <header class="masthead">
      <h1>"Before the Correction Dries"</h1>
      <p class="today">"Withy Cross Records Office · {@today}"</p>
    </header>
    <main>
      <OfficeWindow/>
      <Counter/>
      <Ledger/>
      if desk.phase == :over { <Remembered/> }
    </main>
    <dialog.ConfirmDialog/>
    <tooltips.Tooltips/>
  </div>
}
