import notices { Notices }

// Says that a move couldn't be saved. Stet would otherwise show that at the foot of the window,
// over the clock.
pub view SaveWarning() {
  <div class="warnings"><Notices/><Notices status/></div>
}
