import ../rules/lives
import ../rules/register { Patch }
import ./every_town { every_town }
import ./scenery
import ./town

test "everyone has one life" {
  for person in Person.all { expect everyone.count(life => life.person == person) == 1 }
}

test "memories are in order of date, with no event twice" {
  order = town.as_found().book.flat_map(line => line.wordings).map(wording => wording.event)
  for life in everyone {
    events = life.memories.map(item => item.event)
    expect events == order.filter(event => events.has(event))
  }
}

test "an entry is on the record of everyone that it names" {
  for wording in town.as_found().book.flat_map(line => line.wordings) {
    for life in everyone.filter(it => wording.text.contains(it.person.first_name)) {
      expect life.memories.map(item => item.event).has(wording.event)
    }
  }
}

test "in no town does anything happen to someone who's unborn or dead" {
  set_time_limit(120s)
  for found in every_town() {
    for life in everyone {
      var whereabouts = life.starts
      for item in life.record(found.ink) {
        expect whereabouts != :dead
        if whereabouts == :unborn { expect item == life.memories[0] }
        whereabouts = item.leaves_them else whereabouts
      }
    }
  }
}

test "every first correction has someone to plead for it, and someone to plead against" {
  found = town.as_found()
  for at in 0..found.book.size {
    for wording in found.alternatives(at) {
      var painted = copy found
      painted.paint(Patch { at, event: wording.event })
      sides = lives.pleas(everyone, found.ink, painted.entries()).map(plea => plea.wants)
      expect (wording.event, Set.of(sides).size) == (wording.event, 2)
    }
  }
}

// Who lives somewhere else, going by the words of the entries so far, and not by anyone's Life.
fn is_elsewhere(person: Person, so_far: Set<Event>, year: Int) -> Bool {
  match person {
    :edith => so_far.has(:edith_scholar)
      and not so_far.has(:edith_retires_alone)
      and not so_far.has(:finches_retire)
    :walter => so_far.has(:finches_wed_in_london) and not so_far.has(:finches_retire)
    :june => so_far.has(:finches_wed_in_london)
    :colin => so_far.has(:colin_enlists)
    :tomasz => year < 1941 or so_far.has(:tomasz_sails)
    :frank => so_far.has(:frank_blamed) and year is 1964..=1966
    :clement => not so_far.has(:clement_arrives) or so_far.has(:baptistes_leave)
    :ruth =>
      (so_far.has(:ruth_leaves) and not so_far.has(:late_wedding)) or so_far.has(:baptistes_leave)
    :josie => so_far.has(:baptistes_leave)
    :agnes => so_far.has(:agnes_in_venice)
    :dora | :stanley | :halina | :nora | :peter | :robin => false
  }
}

test "in every town and year, the street has all the living who aren't elsewhere, and nobody else" {
  set_time_limit(240s)
  var misplaced = Set<Person>()
  towns = every_town()
  for year in town.first_year..=town.this_year {
    for history in Set.of(towns.map(found => scenery.up_to(year, found.book, found.ink))) {
      (seen, so_far) = (in_town(history, year), Set.of(history.filter_map(entry => entry)))
      for life in everyone {
        is_alive = life.person.born <= year and life.whereabouts(history) is :in_town | :away
        is_here = is_alive and not is_elsewhere(life.person, so_far, year)
        if seen.has(life.person) != is_here { misplaced.add(life.person) }
      }
    }
  }

  expect misplaced.keys() == []
}
