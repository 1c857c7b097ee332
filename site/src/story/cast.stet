// A memory is told whenever its event stands, so its words have to be true in every such history.
import ../rules/lives { Life }
import ./lives/finches

pub const everyone: List<Life> = [finches.edith, finches.walter, finches.june]
