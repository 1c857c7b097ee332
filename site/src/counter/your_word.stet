// The promises that stand, and how each is faring.
import widgets/dialog
import ../desk
import ../papers
import ../rules/standing { Judged }
import ./memory { Citation }
import ./portrait { Portrait }

pub view YourWord() {
  <dialog.Dialog class="your-word" aria-label="Your word" on.close={papers.put_down()}>
    <h2>"Your word"</h2>
    if desk.promises.is_empty() {
      <p>"No promise of yours stands."</p>
    } else {
      <Promises listed={desk.promises}/>
    }
    if desk.game.word is some(loss) {
      <p>"Your word to {loss.person.first_name} will stand once the fluid sets."</p>
    }
    <button class="primary" on.click={papers.put_down()}>"Back to work"</button>
  </dialog.Dialog>
}

pub view Promises(listed: List<Judged>) {
  <ul class="promises">
    for promise in listed {
      <li>
        <Portrait person={promise.loss.person}/>
        <div>
          <b>{promise.loss.person.full_name()}</b>
          <small>" on {promise.given_on.title}"</small>
          <Citation memory={promise.loss.memory}/>
        </div>
        <span class="standing is-{promise.standing.name}">{promise.standing.name}</span>
      </li>
    }
  </ul>
}
