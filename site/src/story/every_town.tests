import ../rules/history { History }
import ../rules/register { Patch, Register }
import ./town

// One register for each history that comes of correcting any entries, from the latest to the
// earliest or from the earliest to the latest.
pub fn every_town() -> List<Register> {
  var towns = Map<History, Register>()
  for found in corrected_in_turn(is_backward: false) + corrected_in_turn(is_backward: true) {
    towns[found.ink] = found
  }

  towns.values()
}

fn corrected_in_turn(is_backward: Bool = false) -> List<Register> {
  var towns: List<Register> = [town.as_found()]
  size = towns[0].book.size
  for step in 0..size {
    at = if is_backward { size - 1 - step } else { step }
    corrected = towns.flat_map(found => corrections_of(found, at))
    towns.append(corrected)
  }

  towns
}

fn corrections_of(found: Register, at: Size) -> List<Register> {
  var towns = List<Register>()
  for wording in found.alternatives(at) {
    var corrected = found
    corrected.paint(Patch { at, event: wording.event }) catch _ { continue }
    corrected.let_dry()
    towns.push(corrected)
  }

  towns
}
