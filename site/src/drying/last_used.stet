// Which of the page's windows the player last opened, reloaded, clicked, tapped or pressed a key
// in. Each window tells the others as it's used. That needs no storage, so it works when none is
// allowed.
import browser

// Nothing but being used turns this on again, so closing a window starts no other's clock.
pub var is_this_window = true

fn take_over(others: BroadcastChannel) {
  @is_this_window = true
  others.post_message(none)
}

task listen {
  // A browser that keeps its windows apart leaves each one to behave as if it were alone.
  others = BroadcastChannel("withy-cross-last-used") catch _ { return }
  others.on_message(_ => @is_this_window = false)
  take_over(others)

  // These capture, to hear what a dialog keeps to itself. A screen reader clicks with no pointer.
  window.on_pointerdown(_ => take_over(others), capture: true)
  window.on_click(_ => take_over(others), capture: true)
  window.on_keydown(_ => take_over(others), capture: true)

  // The Back button can open a page again without starting it.
  window.on_pageshow(event => if event.persisted { take_over(others) })
  await until false
}
