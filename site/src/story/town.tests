import ../rules/history { Cause }
import ../rules/reading
import ./events { Event }
import ./every_town { corrections_of, every_town, towns_after }

fn named_by(cause: Cause) -> List<Event> {
  match cause {
    :given(event) | :unless(event) => [event]
    :either(one, other) => [one, other]
  }
}

test "each event has one wording, and its causes have earlier dates" {
  var dates = Map<Event, Int>()
  for line in as_found().book {
    for wording in line.wordings {
      expect not dates.has(wording.event)
      for cause in wording.causes.flat_map(named_by) {
        expect dates.get(cause) is some(date) and date < line.date
      }

      dates[wording.event] = line.date
    }
  }

  expect dates.size == Event.all.size
}

test "ten entries could have gone another way" {
  found = as_found()
  var open = List<Int>()
  for at, line in found.book {
    if not found.alternatives(at).is_empty() { open.push(line.date / 10_000) }
  }

  expect open == [1931, 1941, 1946, 1949, 1950, 1952, 1958, 1963, 1964, 1965]
}

test "every event happens in some town, but for the one that Miss Quill painted out" {
  set_time_limit(120s)
  towns = every_town()
  expect Set.of(towns.map(found => found.ink)).size == 566
  unseen = Event.all.filter(event => not towns.any(found => found.ink.has(some(event))))
  expect unseen == [Event.quill_as_she_was]
}

test "a player can reach 564 of the 566 towns in six days, and the other two would take a seventh" {
  set_time_limit(120s)
  expect [6, 7].map(days => Set.of(towns_after(days).map(found => found.ink)).size) == [564, 566]
}

test "in every town, each entry that a correction rewrites gives a reason that has changed too" {
  set_time_limit(120s)
  var unexplained = Set<Event?>()
  for found in every_town() {
    for at in 0..found.book.size {
      for corrected in corrections_of(found, at) {
        for later in at + 1..found.book.size {
          if corrected.ink[later] == found.ink[later] { continue }
          reasons = reading.reasons(corrected, later)
          if reasons.all(reason => reason.has_happened == found.ink.has(some(reason.event))) {
            unexplained.add(corrected.ink[later])
          }
        }
      }
    }
  }

  expect unexplained.keys() == []
}

test "an entry that has a new cause of its own isn't put down to the one that it replaced" {
  var found = as_found()
  found.paint(found.patch_for(:dora_weds_tomasz))
  reasons = reading.reasons(found, found.line_of(:town_clock))
  expect reasons.map(reason => reason.event) == [Event.halina_born, Event.bread_and_clocks]
}
