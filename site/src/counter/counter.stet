import ../desk
import ../ending/diary { Diary }
import ./blotter { Blotter }
import ./hearing { Hearing }
import ./letter { Letter }
import ./visitor { Evening, QuietMorning, Request }

pub view Counter() {
  var has_read_letter = false
  var drawn_turn = desk.turn

  fn open_up() {
    @has_read_letter = true
    Window.focus("counter")
  }

  // A move removes the button that made it, so the focus comes here, where its result is.
  task take_focus {
    restart on desk.turn

    if desk.turn == @drawn_turn { return }
    @drawn_turn = desk.turn
    Window.focus("counter")

    // On a phone, the street would otherwise be redrawn out of sight.
    Window.scroll_into_view("glass")
  }

  // The clock is running, so a phone gives up as much of the street as the first memory needs. That
  // goes for a reload too.
  task show_first_memory {
    restart on desk.turn

    if desk.phase != :wet or not Window.matches_media("(max-width: 600px)") { return }
    plea = desk.pleas.first() else return
    memory = plea.before.memories.first() else plea.after.memories[0]
    Window.scroll_into_view("glass")
    Window.scroll_into_view("memory-{memory.event.name}")
  }

  <section id="counter" class="counter" aria-label="The counter" tabindex="-1">
    match desk.phase {
      :open if desk.turn == 0 and not @has_read_letter => {
        <div class="floor"><Letter/></div>
        <footer><button class="fluid" on.click={open_up()}>"Open the counter"</button></footer>
      }
      :open => {
        if desk.visit is some(visit) { <Request visit={visit}/> } else { <QuietMorning/> }
      }
      :wet => {
        <Hearing key={desk.turn} pleas={desk.pleas}/>
        <Blotter/>
      }
      :closed => <Evening/>
      :over => <Diary/>
    }
  </section>
}
