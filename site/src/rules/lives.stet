// What a history means to the people in it, and so who comes to plead, and for which version.
import ../story/events { Event }
import ../story/people { Person }

// The counter has time for no more than this many memories of each life.
const most_memories = 2

pub type Whereabouts = unborn | in_town | away | dead
pub type Version = old_ink | wet_fluid

// An event that's on someone's record. `joy` is what it's worth to them, and is negative for a
// grief. `leaves_them` is for a birth, a death or a move.
pub data Memory { event: Event, joy: Int, text: Text, leaves_them: Whereabouts? }

// Time out of town that has no entry for going or coming back, so it shows only in the street.
pub data Absence { since: Event, back_in_year: Int? = none }

pub data Life {
  person: Person,
  starts: Whereabouts = :in_town,
  // These are in order of date.
  memories: List<Memory>,
  absences: List<Absence> = [],
  asks_to_keep: Text,
  asks_to_wipe: Text,
  // What they say when the clerk gives them their word.
  answers_promise: Text,
}

// One of a person's two lives, with the weightiest memories that the other doesn't have.
pub data Account { whereabouts: Whereabouts, memories: List<Memory> }

pub data Plea { key person: Person, before: Account, after: Account, wants: Version, words: Text }

// Whether the later of their two lives leaves them dead or unborn.
pub fn Plea.is_fading(self) -> Bool { @after.whereabouts is :unborn | :dead }

pub fn memory(event: Event, joy: Int, text: Str, then: Whereabouts? = none) -> Memory {
  Memory { event, joy, text, leaves_them: then }
}

pub fn Life.record(self, history: [Event?]) -> List<Memory> {
  // The claims on pleas lean on this function, so this one says what a record is.
  claim every item in result { @memories.has(item) and history.has(some(item.event)) }
  claim every item in @memories { result.has(item) == history.has(some(item.event)) }

  @memories.filter(item => history.has(some(item.event)))
}

pub fn Life.whereabouts(self, history: [Event?]) -> Whereabouts {
  @record(history).filter_map(item => item.leaves_them).last() else @starts
}

pub fn Life.is_alive(self, history: [Event?]) -> Bool { @whereabouts(history) is :in_town | :away }

// Whether the event is on their record, in any history that has it.
pub fn Life.can_remember(self, event: Event) -> Bool { @memories.any(item => item.event == event) }

// Whether they're in town in a year, given the history up to then.
pub fn Life.is_in_street(self, history: [Event?], year: Int) -> Bool {
  is_absent = @absences.any(absence => absence.covers(history, year))
  @person.born <= year and @whereabouts(history) == :in_town and not is_absent
}

fn Absence.covers(self, history: [Event?], year: Int) -> Bool {
  is_back = @back_in_year is some(back) and year >= back
  history.has(some(@since)) and not is_back
}

fn Life.joy(self, history: [Event?]) -> i128 { @record(history).sum(item => i128(item.joy)) }

// Whether some event on this person's record is in one history and not in the other.
fn Life.differs(self, before: [Event?], after: [Event?]) -> Bool {
  claim result == (@record(before) != @record(after))

  @memories.any(item => before.has(some(item.event)) != after.has(some(item.event)))
}

// The weightiest memory has the lowest rank, since not every grief's opposite fits in an Int. A
// death is always worth mentioning, even by someone who didn't mind it.
fn Memory.rank(self) -> Int {
  if @leaves_them == :dead { -1000 } else if @joy > 0 { -@joy } else { @joy }
}

fn Life.account(self, history: [Event?], other: [Event?]) -> Account {
  claim every item in result.memories {
    history.has(some(item.event)) and not other.has(some(item.event))
  }

  claim is_own_account(result, self, history, other)

  only_here = @record(history).filter(item => not other.has(some(item.event)))
  var weightiest = only_here.sorted_by(item => item.rank())
  spec ranked = weightiest
  weightiest.truncate(most_memories)

  // Sorting loses nothing, so the last filter finds each of the weightiest again.
  prove only_here.size
    == @memories.count(item => history.has(some(item.event)) and not other.has(some(item.event)))
  prove ranked == weightiest + ranked[weightiest.size..]
  prove weightiest.count(item => weightiest.has(item)) == weightiest.size
  prove ranked.count(item => weightiest.has(item)) >= weightiest.size
  prove only_here.count(item => weightiest.has(item)) == ranked.count(item => weightiest.has(item))
  Account {
    whereabouts: @whereabouts(history),
    memories: only_here.filter(item => weightiest.has(item)),
  }
}

// People ask for the happier life. If there's nothing in it, they ask for the one that they know.
fn Life.plea(self, before: [Event?], after: [Event?]) -> Plea {
  claim is_own_plea(result, self, before, after)
  claim if @differs(before, after) { result.before.memories.size + result.after.memories.size > 0 }

  is_better = @joy(after) > @joy(before)
  Plea {
    person: @person,
    before: @account(before, after),
    after: @account(after, before),
    wants: if is_better { :wet_fluid } else { :old_ink },
    words: if is_better { @asks_to_keep } else { @asks_to_wipe },
  }
}

// The account has only this person's memories. It has all that the other life lacks, or as many as
// there's time for.
spec fn is_own_account(account: Account, life: Life, history: [Event?], other: [Event?]) -> Bool {
  to_tell =
    life.memories.count(item => history.has(some(item.event)) and not other.has(some(item.event)))
  account.whereabouts == life.whereabouts(history)
    and account.memories.size >= min(to_tell, 2)
    and every item in account.memories { life.memories.has(item) }
}

spec fn is_own_plea(plea: Plea, life: Life, before: [Event?], after: [Event?]) -> Bool {
  plea.person == life.person
    and is_own_account(plea.before, life, before, after)
    and is_own_account(plea.after, life, after, before)
    and if life.record(after).sum(item => item.joy) > life.record(before).sum(item => item.joy) {
      plea.wants == :wet_fluid and plea.words == life.asks_to_keep
    } else {
      plea.wants == :old_ink and plea.words == life.asks_to_wipe
    }
}

pub fn pleas(cast: [Life], before: [Event?], after: [Event?]) -> List<Plea> {
  // The claims on a week speak of its pleas, and would otherwise have to assume this.
  claim never panics

  // Everyone whose record differs comes, once, and nobody else does.
  claim result.map(plea => plea.person)
    == cast.filter(life => life.record(before) != life.record(after)).map(life => life.person)

  // Nobody tells of something that didn't happen in that life, or that happened in both.
  claim every plea in result {
    every item in plea.before.memories {
      before.has(some(item.event)) and not after.has(some(item.event))
    }
  }

  claim every plea in result {
    every item in plea.after.memories {
      after.has(some(item.event)) and not before.has(some(item.event))
    }
  }

  // Each tells their own memories, and asks in their own words for the happier life.
  claim every plea in result {
    any life in cast { is_own_plea(plea, life, before, after) }
  }

  // Nobody comes with nothing to tell.
  claim every plea in result { plea.before.memories.size + plea.after.memories.size > 0 }

  cast.filter(life => life.differs(before, after)).map(life => life.plea(before, after))
}
