import widgets/dialog
import widgets/tooltips
import ./counter/counter { Counter }
import ./counter/letter { Letter }
import ./counter/your_word { YourWord }
import ./desk
import ./ending/remembered { Remembered }
import ./ledger/ledger { Ledger }
import ./saves/older_saves
import ./papers
import ./rules/week { Weekday }
import ./saves/saves
import ./saves/warning { SaveWarning }
import ./street/window { OfficeWindow }

// A finished town is never thrown away unless the player agrees.
claim before saves.begin_again(_) { dialog.confirm returned true }

// Nothing else touches what's saved, so no handler can go around that question.
claim never uses Storage except [
  Storage.get,
  Storage.get_file,
  saves.add_if,
  saves.keep_wet,
  saves.begin_again,
  older_saves.carry_over,
]

live today = if desk.phase == :over {
  "Sunday"
} else {
  "{desk.game.today.title}, day {Int(desk.game.today) + 1} of {Weekday.all.size}"
}

view Page() {
  if not saves.is_loaded { return }

  <div class="office light">
    <SaveWarning/>
    <header class="masthead">
      <h1>"Before the Correction Dries"</h1>
      <p class="today"><span class="wide-only">"Withy Cross Records Office · "</span>{@today}</p>
      <button class="link" on.click={papers.pick_up(:promises)}>"Your word"</button>
      <button class="link" on.click={papers.pick_up(:letter)}>"How it works"</button>
    </header>
    if saves.is_unreadable {
      <p class="refusal unread" role="alert">
        "Your saved game couldn’t be read, so this is a new one. Your first move will replace it."
      </p>
    }
    <main>
      <OfficeWindow/>
      <Counter/>
      <Ledger/>
      if desk.phase == :over { <Remembered/> }
    </main>
    if papers.in_hand == :letter {
      <dialog.Dialog aria-label="How it works" on.close={papers.put_down()}>
        <Letter/>
        <button class="primary" on.click={papers.put_down()}>"Back to work"</button>
      </dialog.Dialog>
    }
    if papers.in_hand == :promises { <YourWord/> }
    <dialog.ConfirmDialog/>
    <tooltips.Tooltips/>
  </div>
}
