// What the clerk thinks on seeing someone. They remember no promise, so it isn't in their speech.
import ../desk
import ../rules/queue
import ../story/people { Person }
import ./memory { Citation }

pub view Reminders(person: Person) {
  promises = queue.reminders(person, desk.stakes)

  if promises.is_empty() { return }

  <ul class="reminders" aria-label="You remember">
    for promise in promises {
      <li>
        <p>
          "You gave {person.first_name} your word on {promise.given_on.title}. This would break it."
        </p>
        <Citation memory={promise.loss.memory}/>
      </li>
    }
  </ul>
}
