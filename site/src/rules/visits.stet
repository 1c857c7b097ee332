// Who comes to ask for a correction depends on the history, like everything else.
import ../story/events { Event }
import ../story/people { Person }
import ./history { Cause }
import ./lives { Life }
import ./week { Weekday }

pub data Visit {
  day: Weekday,
  person: Person,
  causes: List<Cause>,
  speech: Text,
  // What they ask for isn't always the only way to give them what they want.
  asks: Event,
  wish: Text,
  content_if: Cause,
  hint: Text,
  if_content: Text = "I can’t think why I came.",
  if_not: Text,
}

// Someone who's disappointed speaks of the visit that they remember making.
pub type Outcome = content | disappointed(Visit) | gone

fn Visit.has_reason(self, history: [Event?]) -> Bool { @causes.all(cause => cause.holds(history)) }

// The day's first visitor who has a reason to come.
pub fn caller(visits: [Visit], day: Weekday, history: [Event?]) -> Visit? {
  visits.first_where(visit => visit.day == day and visit.has_reason(history))
}

// A correction can take the visitor away from the counter altogether.
pub fn Visit.outcome(self, life: Life, morning: [Event?], evening: [Event?]) -> Outcome {
  // Nobody goes on asking for a reason that has been painted out.
  claim if result is :disappointed(remembered) {
    remembered.person == @person and every cause in remembered.causes { cause.holds(evening) }
  }

  whereabouts = life.whereabouts(evening)
  if whereabouts != :in_town and whereabouts != life.whereabouts(morning) { return :gone }
  if @content_if.holds(evening) { :content } else { :disappointed(self) }
}
