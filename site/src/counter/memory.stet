// One memory in a plea, and what can be done about it if it's a loss.
import ../desk
import ../ledger/bookmark
import ../papers
import ../rules/lives { Memory }
import ../rules/losses { Loss }
import ../rules/week { Move }
import ../story/cast

pub view Told(memory: Memory, loss: Loss?) {
  <div id="memory-{memory.event.name}" class="memory" role="group">
    <p><Citation memory={memory}/></p>
    if loss is some(lost) { <Prospect loss={lost}/> }
  </div>
}

// A memory's words, which open its line in the register.
pub view Citation(memory: Memory) {
  fn open_its_line() {
    papers.put_down()
    bookmark.turn_to(memory.event)
  }

  <button class="plain citation" on.click={open_its_line()}>{memory.text}</button>
}

view Prospect(loss: Loss) {
  live can_mend = desk.game.can_mend(loss)
  live is_promised = desk.game.word == loss

  // Each of the two buttons takes the other's place, and so the focus has to follow. The answer
  // mustn't be left under the blotter.
  fn play(move: Move) {
    proved require move is :give_word(_, _) | :take_back_word

    desk.play(move)
    Window.focus("word-{loss.memory.event.name}")
    Window.scroll_into_view("memory-{loss.memory.event.name}")
  }

  <div class="prospect" class.mendable={@can_mend}>
    <span class="mark">
      if @can_mend { "can be mended" } else { "for good" }
    </span>
    if @is_promised {
      <button id="word-{loss.memory.event.name}" class="word" on.click={play(:take_back_word)}>
        "Take it back"
      </button>
    } else if @can_mend {
      <button
        id="word-{loss.memory.event.name}"
        class="word offer"
        on.click={play(:give_word(to: loss.person, about: loss.memory.event))}
      >
        "Give my word"
      </button>
    }
  </div>
  if @is_promised {
    <p class="answer">"“{cast.life_of(loss.person).answers_promise}”"</p>
  }
}
