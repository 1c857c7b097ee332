// Facing the people whom setting the wet fluid would let down. `notice` is from `at_stake`.
import ../story/people { Person }
import ./lives { Plea }
import ./standing { Judged }

fn lets_down(promise: Judged, person: Person) -> Bool {
  promise.standing == :broken and promise.loss.person == person
}

// What the clerk is reminded of while someone pleads.
pub fn reminders(person: Person, notice: [Judged]) -> List<Judged> {
  notice.filter(it => lets_down(it, person))
}

// Those who'd be let down come first, by the oldest promise that would break. Nobody is added, since
// only people whose records differ come to plead.
pub fn let_down_first(pleas: [Plea], notice: [Judged]) -> List<Plea> {
  // Nobody loses their turn or gets two, and they all plead as they would have.
  claim is_permutation(result, pleas)

  pleas.sorted_by(plea => notice.find_where(it => lets_down(it, plea.person)) else notice.size)
}
