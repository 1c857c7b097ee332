// Who comes to ask for a correction depends on the history, like everything else.
import ../story/events { Event }
import ../story/people { Person }
import ./history { Cause }
import ./lives { Life }
import ./week { Weekday }

pub data Visit {
  day: Weekday,
  person: Person,
  causes: List<Cause>,
  speech: Text,
  // What they ask for isn't always the only way to give them what they want.
  asks: Event,
  wish: Text,
  content_if: Cause,
  hint: Text,
  if_content: Text = "I can’t think why I came.",
  if_not: Text,
  // While its causes hold, a grief outweighs whatever else they came about that day.
  is_grief: Bool = false,
}

// Someone who's disappointed speaks of the visit that they remember making.
pub type Outcome = content | disappointed(Visit) | gone

fn Visit.has_reason(self, history: [Event?]) -> Bool { @causes.all(cause => cause.holds(history)) }

// The day's first visitor who has a reason to come.
pub fn caller(visits: [Visit], day: Weekday, history: [Event?]) -> Visit? {
  visits.first_where(visit => visit.day == day and visit.has_reason(history))
}

// A correction can take the visitor away from the counter altogether. If it takes only their reason
// for coming, they came on another of the day's `visits`, or not at all.
pub fn Visit.outcome(
  self,
  visits: [Visit],
  life: Life,
  morning: [Event?],
  evening: [Event?],
) -> Outcome {
  // Nobody goes on asking for a reason that has been painted out.
  claim if result is :disappointed(remembered) {
    remembered.person == @person and every cause in remembered.causes { cause.holds(evening) }
  }

  // Whoever is at the counter with a grief speaks of that, even if they got what they asked for.
  spec is_grieving = any grief in visits {
    grief.is_grief and grief.person == @person and grief.day == @day and grief.has_reason(evening)
  }

  claim if is_grieving and result != :gone {
    result is :disappointed(remembered) and remembered.is_grief
  }

  // Anyone else who's there is content just if their wish has come true.
  claim if not is_grieving and result != :gone {
    (result == :content) == @content_if.holds(evening)
  }

  // Nobody vanishes on a day when nothing has changed.
  claim if @has_reason(morning) and evening == morning { result != :gone }

  whereabouts = life.whereabouts(evening)
  if whereabouts != :in_town and whereabouts != life.whereabouts(morning) { return :gone }

  their_own = visits.filter(visit => visit.person == @person)
  griefs = their_own.filter(visit => visit.is_grief)
  if caller(griefs, @day, evening) is some(grief) { return :disappointed(grief) }
  if @content_if.holds(evening) { return :content }
  if @has_reason(evening) { return :disappointed(self) }
  if caller(their_own, @day, evening) is some(other) { :disappointed(other) } else { :gone }
}
