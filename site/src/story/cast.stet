// A memory is told whenever its event stands, so its words have to be true in every such history.
import ../rules/lives { Life }
import ./lives/crakes
import ./lives/finches
import ./lives/wolnys

pub const everyone: List<Life> = [
  finches.edith, finches.walter, finches.june,
  crakes.dora, crakes.stanley, crakes.colin,
  wolnys.tomasz, wolnys.halina,
]
