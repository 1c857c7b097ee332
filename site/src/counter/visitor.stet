// The day's visitor, before the clerk has decided and after.
import icons { Icon }
import ../desk
import ../ledger/bookmark
import ../ledger/brush { Brush }
import ../rules/visits { Visit }
import ../story/visitors
import ./speaker { Speaker }
import ./your_word { Promises }

pub view Request(visit: Visit) {
  <div class="floor">
    <Speaker person={visit.person} mood={:grave} caption="wants {visit.wish}">
      <p class="said">{visit.speech}</p>
      <div class="slip">
        <h3>"Form 7: the entry should read"</h3>
        <p>{desk.register.wording(visit.asks).text}</p>
        <button class="link" on.click={bookmark.turn_to(visit.asks)}>
          "Find it in the register"
        </button>
      </div>
      <details class="hint">
        <summary>"Miss Quill has left a note about this"</summary>
        <p>{visit.hint}</p>
      </details>
    </Speaker>
  </div>
  <footer>
    <button on.click={desk.play(:close_counter)}>"Say it can’t be done"</button>
    <Brush id="brush-asked" writes={visit.asks}>"Paint it in"</Brush>
  </footer>
}

pub view QuietMorning() {
  owed = desk.promises.filter(promise => promise.standing == :owed)

  <div class="floor">
    <p class="narration">
      "Nobody comes to the counter today. Whoever had a reason to has never had it. The bottle is on the desk, all the same."
    </p>
    if not owed.is_empty() {
      <p class="narration">"So is a list, in your own hand, of what you still owe."</p>
      <Promises listed={owed}/>
    }
  </div>
  <footer>
    <button class="fluid" on.click={desk.play(:close_counter)}>"Close the counter"</button>
  </footer>
}

pub view Evening() {
  has_dried = desk.game.diary.last()?.correction is not none

  <div class="floor">
    <p class="narration">
      if has_dried {
        "The fluid is dry. It has always been this way."
      } else {
        "You screw the cap back on. The register stays as it was."
      }
    </p>
    if desk.visit is some(visit) { <Farewell visit={visit}/> }
  </div>
  <footer>
    <button class="fluid" on.click={desk.play(:go_home)}>
      <Icon name={icons.moon}/>"Lock up for the night"
    </button>
  </footer>
}

view Farewell(visit: Visit) {
  person = visit.person

  match visitors.outcome_of(visit, desk.game.this_morning(), desk.register.ink) {
    :content => <Speaker person={person} mood={:glad} caption="has forgotten asking">
      <p class="said">{visit.if_content}</p>
    </Speaker>
    :disappointed(remembered) => {
      <Speaker person={person} mood={:troubled} caption="still wants {remembered.wish}">
        <p class="said">{remembered.if_not}</p>
      </Speaker>
    }
    :gone => {
      <Speaker person={person} mood={:grave} caption="was never here today" is_fading={true}>
        <p class="said">
          <i>
            "You look up to tell {person.first_name} that it’s done. There is nobody at the counter, and the bell over the door hasn’t rung all day."
          </i>
        </p>
      </Speaker>
    }
  }
}
