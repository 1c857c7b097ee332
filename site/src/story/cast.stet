// A memory is told whenever its event stands, so its words have to be true in every such history.
import ../rules/lives { Life }
import ./events { Event }
import ./lives/ashes
import ./lives/baptistes
import ./lives/crakes
import ./lives/finches
import ./lives/neighbours
import ./lives/wolnys
import ./people { Person }

pub const everyone: List<Life> = [
  finches.edith, finches.walter, finches.june,
  crakes.dora, crakes.stanley, crakes.colin,
  wolnys.tomasz, wolnys.halina,
  ashes.nora, ashes.peter, ashes.robin,
  baptistes.clement, baptistes.ruth, baptistes.josie,
  neighbours.frank, neighbours.agnes,
]

pub fn life_of(person: Person) -> Life {
  everyone.first_where(life => life.person == person) else panic("everyone has a life")
}

// The people who have this event on their records.
pub fn concerned(event: Event) -> List<Person> {
  everyone.filter(life => life.can_remember(event)).map(life => life.person)
}

// The people in the street in a year, given the history up to then.
pub fn in_town(history: [Event?], year: Int) -> List<Person> {
  // Nobody is seen before they're born, whether or not their birth is an entry.
  claim every person in result { person.born <= year }

  everyone.filter(life => life.is_in_street(history, year)).map(life => life.person)
}
