import ../rules/history { History }
import ../rules/register { Patch, Register }
import ./town

// One register for each history that the book allows. A line depends only on earlier ones, so
// trying each wording of each line in order of date finds them all.
pub fn every_town() -> List<Register> {
  var towns: List<Register> = [town.as_found()]
  for at in 0..town.as_found().book.size {
    corrected = towns.flat_map(found => corrections_of(found, at))
    towns.append(corrected)
  }

  towns
}

pub fn corrections_of(found: Register, at: Size) -> List<Register> {
  var towns = List<Register>()
  for wording in found.alternatives(at) {
    var corrected = found
    corrected.paint(Patch { at, event: wording.event }) catch _ { continue }
    corrected.let_dry()
    towns.push(corrected)
  }

  towns
}

// Every register that a player can have after some days, with each set of dry corrections.
pub fn towns_after(days: Int) -> List<Register> {
  var towns: List<Register> = [town.as_found()], newest = 0
  var seen = Set<(History, List<Size>)>()
  for _ in 0..days {
    next = towns[newest..].flat_map(one_correction_from)
    newest = towns.size
    for found in next {
      state = (found.ink, found.dried.map(patch => patch.at).sorted())
      if not seen.has(state) { towns.push(found) }
      seen.add(state)
    }
  }

  towns
}

pub fn one_correction_from(found: Register) -> List<Register> {
  var towns = List<Register>()
  for at in 0..found.book.size { towns.append(corrections_of(found, at)) }
  towns
}
