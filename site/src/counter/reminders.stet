// The clerk's own thought on seeing someone, who remembers no promise. So it's no part of the speech.
import ../desk
import ../rules/queue
import ../story/people { Person }
import ./memory { Citation }

pub view Reminders(person: Person) {
  promises = queue.reminders(person, desk.at_stake)
  if promises.is_empty() { return }

  <ul class="reminders" aria-label="You remember">
    for promise in promises {
      <li>
        <p>"You gave {person.first_name} your word on {promise.given_on.title}. This would break it."</p>
        <Citation memory={promise.loss.memory}/>
      </li>
    }
  </ul>
}
