import ../desk
import ./blotter { Blotter }

pub view Counter() {
  <section id="counter" class="counter" aria-label="The counter" tabindex="-1">
    if desk.phase == :wet { <Blotter/> }
  </section>
}
