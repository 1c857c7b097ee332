// One memory in a plea, and what can be done about it if it's a loss.
import ../desk
import ../ledger/bookmark
import ../rules/lives { Memory }
import ../rules/losses { Loss }

pub view Told(memory: Memory, loss: Loss?) {
  <div class="memory">
    <p><Citation memory={memory}/></p>
    if loss is some(lost) { <Prospect loss={lost}/> }
  </div>
}

// A memory's words, which open its line in the register.
pub view Citation(memory: Memory) {
  <button
    class="plain citation"
    on.click={bookmark.turn_to(desk.register.patch_for(memory.event).at)}
  >
    {memory.text}
  </button>
}

view Prospect(loss: Loss) {
  live can_mend = desk.game.can_mend(loss)

  <div class="prospect" class.mendable={@can_mend}>
    <span class="mark">
      if @can_mend { "can be mended" } else { "for good" }
    </span>
  </div>
}
