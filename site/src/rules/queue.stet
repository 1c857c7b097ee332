// The order in which people plead, and the promises that the clerk is reminded of as they do.
import ../story/people { Person }
import ./lives { Plea }
import ./standing { Judged }

// `concerned` has the people who are in the corrected entry itself.
pub fn in_order(
  pleas: [Plea],
  visitor: Person?,
  concerned: [Person],
  stakes: [Judged],
) -> List<Plea> {
  claim is_permutation(result, pleas)

  // The visitor is at the counter already, and those in the corrected entry are next to arrive.
  arrivals = pleas.sorted_by(plea => (plea.person != visitor, not concerned.has(plea.person)))
  let_down_first(arrivals, stakes)
}

fn lets_down(promise: Judged, person: Person) -> Bool {
  claim result == (promise.standing == :broken and promise.loss.person == person)

  promise.standing == :broken and promise.loss.person == person
}

// What the clerk is reminded of while someone pleads.
pub fn reminders(person: Person, stakes: [Judged]) -> List<Judged> {
  // They're just the promises to this person that the stakes call broken, in their order.
  claim result == stakes.filter(it => it.loss.person == person and it.standing == :broken)

  stakes.filter(it => lets_down(it, person))
}

// Those who'd be let down come first, by the oldest promise that would break. Nobody is added,
// since only people whose records differ come to plead.
fn let_down_first(pleas: [Plea], stakes: [Judged]) -> List<Plea> {
  // Nobody loses their turn or gets two, and they all plead as they would have.
  claim is_permutation(result, pleas)

  // Whoever is ahead of someone with a promise that would break has one that's at least as old.
  claim every later in 0..result.size {
    every earlier in 0..later {
      every at in 0..stakes.size {
        if lets_down(stakes[at], result[later].person) {
          any older in 0..=at { lets_down(stakes[older], result[earlier].person) }
        }
      }
    }
  }

  // The rest follow, in the order that they came.
  spec others = pleas.filter(plea => not stakes.any(it => lets_down(it, plea.person)))
  claim result[result.size - others.size..] == others

  first = pleas.filter(plea => place_in(stakes, plea.person) < stakes.size)
  rest = pleas.filter(plea => place_in(stakes, plea.person) == stakes.size)
  first.sorted_by(plea => place_in(stakes, plea.person)) + rest
}

// Where the oldest of a person's promises that would break is, or past the end if none would.
fn place_in(stakes: [Judged], person: Person) -> Int {
  stakes.find_where(it => lets_down(it, person)) else stakes.size
}
