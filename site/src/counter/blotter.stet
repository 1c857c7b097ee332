// The clock and the two choices, while a correction is wet.
import icons { Icon }
import ../desk
import ../drying/clock
import ../drying/setting { LetItSet }
import ../rules/standing { Standing }
import ../saves/saves

const hurry_seconds = 15

// Every promise began as owed.
table fate(standing: Standing) -> Str {
  :kept   => "kept"
  :owed   => "owed again"
  :broken => "broken"
}

pub view Blotter() {
  live left = clock.seconds_left

  <footer class="blotter" class.hurry={@left <= hurry_seconds}>
    <div class="wetness" style.width="{100.0 * F64(@left) / F64(clock.drying_seconds)}%"></div>
    <div class="countdown">
      <b role="timer">"Dries in {@left / 60}:{(@left % 60).zero_pad(2)}"</b>
      <label>
        <input type="checkbox" checked={saves.is_kept_wet} on.change={saves.keep_wet(checked)}/>
        "Keep it wet"
      </label>
    </div>
    if not desk.stakes.is_empty() { <Stakes/> }
    <button on.click={desk.play(:wipe)}><Icon name={icons.eraser}/>"Wipe it off"</button>
    <LetItSet aria-describedby={if desk.stakes.is_empty() { none } else { "stakes" }}/>
    <span class="sr-only" role="status">
      if @left <= hurry_seconds { "The fluid is nearly dry." }
    </span>
  </footer>
}

view Stakes() {
  <ul id="stakes" class="stakes">
    for promise in desk.stakes {
      <li>
        "If it sets, your word to {promise.loss.person.first_name} would be "
        <b class="is-{promise.standing.name}">{fate(promise.standing)}</b>
        ": "
        <i>"“{promise.loss.memory.text}”"</i>
      </li>
    }
  </ul>
}
