import ../rules/lives
import ../rules/register { Patch }
import ./every_town { every_town }
import ./town

test "everyone has one life" {
  for person in Person.all { expect everyone.count(life => life.person == person) == 1 }
}

test "memories are in order of date, with no event twice" {
  order = town.as_found().book.flat_map(line => line.wordings).map(wording => wording.event)
  for life in everyone {
    events = life.memories.map(item => item.event)
    expect events == order.filter(event => events.has(event))
  }
}

test "an entry is on the record of everyone that it names" {
  for wording in town.as_found().book.flat_map(line => line.wordings) {
    for life in everyone.filter(it => wording.text.contains(it.person.first_name)) {
      expect life.memories.map(item => item.event).has(wording.event)
    }
  }
}

test "in no town does anything happen to someone who's unborn or dead" {
  set_time_limit(120s)
  for found in every_town() {
    for life in everyone {
      var whereabouts = life.starts
      for item in life.record(found.ink) {
        expect whereabouts != :dead
        if whereabouts == :unborn { expect item == life.memories[0] }
        whereabouts = item.leaves_them else whereabouts
      }
    }
  }
}

test "every first correction has someone to plead for it, and someone to plead against" {
  found = town.as_found()
  for at in 0..found.book.size {
    for wording in found.alternatives(at) {
      var painted = copy found
      painted.paint(Patch { at, event: wording.event })
      sides = lives.pleas(everyone, found.ink, painted.entries()).map(plea => plea.wants)
      expect (wording.event, Set.of(sides).size) == (wording.event, 2)
    }
  }
}
