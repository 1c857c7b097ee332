// An older page saved in the area :local, where a crash can undo a minute of play.
import json
import ../rules/saving { Saved }

// An older page's game, if the browser wouldn't let it be carried over. Play goes on from there.
var stranded_text: Text? = none

// This is a new game if none is stranded, and none if the stranded one can't be read.
pub live stranded: Saved? = match @stranded_text {
  some(text) => json.try_decode<Saved>(text)
  none => Saved()
}

pub fn carry_game_over(key: Str) { @stranded_text = carry_over(key) }

pub fn forget_stranded() { @stranded_text = none }

// Moves what it saved under a key to :unsent. If the browser won't save that, it's returned.
pub fn carry_over(key: Str) -> Text? {
  // What this page has saved is never replaced, so a week that it has forgotten stays forgotten.
  claim before Storage.set(area, written, _) {
    if area == :unsent { last Storage.get(:unsent, written) returned none }
  }

  // What the older page saved is removed only once it has been copied.
  claim before Storage.set(area, removed, _) {
    area == :unsent
      or any Storage.get(from, key_read) returned text {
        (from, key_read) == (area, removed) and Storage.set(:unsent, removed, text) returned true
      }
  }

  text = try Storage.get(:local, key)
  if Storage.get(:unsent, key) is not none { return none }
  if not Storage.set(:unsent, key, text) { return text }
  _ = Storage.set(:local, key, none)
  none
}
