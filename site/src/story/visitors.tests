import ../rules/dates
import ../rules/reading
import ../rules/register { Register }
import ../rules/visits { Outcome, caller }
import ../rules/week { Weekday }
import ./cast { life_of }
import ./events { Event }
import ./every_town { every_town, one_correction_from, towns_after }
import ./town
import ./people { Person }

fn corrected(event: Event) -> Register {
  var found = town.as_found()
  found.paint(found.patch_for(event))
  found.let_dry()
  found
}

fn outcome_after(visit: Visit, event: Event) -> Outcome {
  outcome_of(visit, town.as_found().ink, corrected(event).ink)
}

test "who comes, and what they say, follows from the corrections so far" {
  expect caller(everyone, :tuesday, town.as_found().ink) == clement_worried
  expect caller(everyone, :tuesday, corrected(:train_caught).ink) == clement_bereaved
  expect caller(everyone, :tuesday, corrected(:vote_for_wall).ink) is none
}

test "a wish can be granted in another way, or can cost the visitor their life" {
  expect outcome_after(nora, :billet_at_inn) == :content
  expect outcome_after(nora, :train_caught) == :disappointed(nora)
  expect outcome_after(walter, :petition_arrives) == :gone
}

test "Edith still wants her full hall in a town that never had the Regal" {
  expect outcome_after(edith, each(:vote_for_wall, :vote_for_baths)) == :disappointed(edith)
}

test "someone who loses one reason for coming remembers having come for another" {
  expect outcome_after(walter, :train_held) == :disappointed(walter_homesick)
  expect outcome_after(clement_worried, :vote_for_baths) == :disappointed(clement)
}

test "Edith comes home from London, so she's there to forget that she asked" {
  expect outcome_after(edith, :train_caught) == :content
    and outcome_after(edith, :train_held) == :content
  expect life_of(:walter).whereabouts(corrected(:train_held).ink) == :in_town
}

test "in every town, a visitor is alive, and asks for something that would help or is barred by a dry entry" {
  set_time_limit(120s)
  var heard = Set<(Text, Text)>()
  for found in every_town() {
    for visit in Weekday.all.filter_map(day => caller(everyone, day, found.ink)) {
      heard.add((visit.speech, visit.hint))
      expect life_of(visit.person).whereabouts(found.ink) is :in_town | :away
      expect not visit.content_if.holds(found.ink)
      var painted = copy found
      painted.paint(found.patch_for(visit.asks)) catch refusal {
        expect refusal is :already_dry | :would_undo(_)
        continue
      }

      expect visit.content_if.holds(painted.entries())
    }
  }

  expect heard.size == everyone.size
}

// Each parent, and the event by which they lose a child.
const bereavements: List<(Person, Event)> = [
  (:dora, :colin_killed), (:nora, :peter_drowns), (:clement, :josie_dies), (:ruth, :josie_dies),
]

test "however a day goes, nobody leaves it glad with their child dead, and Dora mourns Colin" {
  set_time_limit(120s)
  var mourned = Set<Text>()
  for day in Weekday.all {
    for morning in towns_after(Int(day)) {
      visit = caller(everyone, day, morning.ink) else continue
      for evening in one_correction_from(morning) + [morning] {
        outcome = outcome_of(visit, morning.ink, evening.ink)
        is_bereaved = bereavements.any(
          ((parent, death)) => parent == visit.person and evening.ink.has(some(death))
        )
        expect (visit.person, is_bereaved and outcome == :content) == (visit.person, false)
        if visit.person != :dora { continue }

        expect (outcome == :disappointed(dora_bereaved)) == is_bereaved
        if is_bereaved { mourned.add(visit.speech) }
      }
    }
  }

  // It can follow from each of her three reasons for coming.
  expect mourned.size == 3
}

fn has_another_wording(found: Register, year: Int) -> Bool {
  rows = reading.rows(found)
  rows.any(row => dates.year(row.date) == year and row.mark == :correctable)
}

test "on every morning, a year that Miss Quill sends the clerk to has another wording" {
  set_time_limit(120s)
  var dead_ends = Set<(Person, Int)>()
  for day in Weekday.all {
    for morning in towns_after(Int(day)) {
      visit = caller(everyone, day, morning.ink) else continue
      has_doctor = morning.ink.has(some(Event.surgery_opens))

      // A note sends nobody anywhere if its own condition is false.
      if has_doctor and visit.hint.contains("If the town has none") { continue }
      for year in town.first_year..=town.this_year {
        if visit.hint.contains("{year}") and not has_another_wording(morning, year) {
          dead_ends.add((visit.person, year))
        }
      }
    }
  }

  expect dead_ends.keys() == []
}

test "Miss Quill gives Frank up just when there's no doctor and the inquiry has no other wording" {
  set_time_limit(120s)
  for morning in towns_after(Int(Weekday.friday)) {
    visit = caller(everyone, :friday, morning.ink) else continue
    if visit.person != :frank { continue }
    has_doctor = morning.ink.has(some(Event.surgery_opens))
    expect (visit.hint == frank.hint) == (has_doctor or has_another_wording(morning, 1964))
  }
}
