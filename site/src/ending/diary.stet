// Sunday's account of the week, in place of a visitor.
import widgets/dialog
import ../counter/your_word { Promises }
import ../desk
import ../rules/reckoning
import ../rules/visits
import ../rules/week { Day }
import ../saves/saves
import ../story/town
import ../story/visitors

pub view Diary() {
  changed = reckoning.count_changed(town.as_found().ink, desk.register.ink)
  corrections = desk.game.diary.count(day => day.correction is not none)

  <div class="floor diary">
    if corrections == 0 {
      <h2>"The town as you found it"</h2>
      <p class="total">
        "You let nothing dry. Nobody will ever know what you spared them, or what you didn’t."
      </p>
    } else {
      <h2>"A town that only you know was different"</h2>
      <p class="total">
        "{corrections.with_noun("correction", "corrections")} changed {changed} entries. Ask anyone, and they’ll tell you that it has always been like this."
      </p>
    }
    <ol>
      for day in desk.game.diary {
        <li>
          <b>{day.weekday.title}</b>
          <p>{what_was_written(day)}" "<i>{what_became_of_the_visitor(day)}</i></p>
        </li>
      }
    </ol>
    if not desk.promises.is_empty() {
      <h3>"You gave your word"</h3>
      <Promises listed={desk.promises}/>
    }
  </div>
  <footer>
    <button on.click={ask_to_begin_again()}>"Begin again"</button>
    <button class="fluid" on.click={Window.scroll_to("remembered")}>
      "What only you remember"
    </button>
  </footer>
}

fn what_was_written(day: Day) -> Text {
  patch = day.correction else return "Nothing was changed."
  desk.register.wording(patch.event).text
}

fn what_became_of_the_visitor(day: Day) -> Text {
  visit = visits.caller(visitors.everyone, day.weekday, day.morning) else return "Nobody came."
  name = visit.person.first_name
  match visitors.outcome_of(visit, day.morning, day.evening) {
    :content => "{name} went home content."
    :disappointed(_) => "{name} went home without."
    :gone => "{name} wasn’t there to be told."
  }
}

action ask_to_begin_again() {
  skip if running

  finished = saves.moves
  detail = "A new clerk will start on Monday, and this town will be forgotten, even by you."
  if await dialog.confirm(
    "Begin again?",
    detail: detail,
    accept: "Forget it all",
    is_destructive: true,
  ) {
    saves.begin_again(finished)
  }
}
