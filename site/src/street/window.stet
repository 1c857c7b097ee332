// The office window, from which the clerk can see the street in any year, and in either version.
import page
import ../desk
import ../rules/history { History }
import ../story/cast
import ../story/scenery
import ../story/town
import ./street { Street }

pub view OfficeWindow() {
  var year = town.this_year
  var shows_old = false

  live is_comparing = desk.phase is :wet | :over
  live earlier = in_year(if desk.phase == :over { town.as_found().ink } else { desk.register.ink })
  live shown = if @shows_old { @earlier } else { in_year(desk.register.entries()) }

  fn in_year(entries: History) -> History { scenery.up_to(@year, desk.register.book, entries) }

  task return_to_the_present {
    restart on desk.turn

    (@year, @shows_old) = (town.this_year, false)
    look_toward_the_change()
  }

  // A phone shows only part of the street at once.
  fn look_toward_the_change() {
    old_looks = scenery.street(@earlier)
    changed = scenery.street(@shown).filter(look => not old_looks.has(look))
    distance = changed.map(look => street.distance_to(look.plot)).min() else return
    drawing = page.rect(".street") else return
    Window.scroll("glass", (distance * drawing.width - 30.0).to_int_clamped(0, 100_000), 0)
  }

  <section class="window" aria-label="The window">
    <div id="glass" class="glass">
      <Street
        looks={scenery.street(@shown)}
        earlier={scenery.street(@earlier)}
        people={cast.in_town(@shown, @year)}
        year={@year}
      />
    </div>
    <p class="arrows">"Press ← or → to look along the street"</p>
    <div class="sill">
      <label class="years">
        <span>"Bridge Street in "<b>"{@year}"</b></span>
        <input
          type="range"
          aria-label="Year"
          min={town.first_year}
          max={town.this_year}
          value={edit @year}
        />
      </label>
      if @is_comparing {
        <label>
          <input type="checkbox" role="switch" checked={edit @shows_old}/>
          "Show it as it was"
        </label>
      }
    </div>
  </section>
}
