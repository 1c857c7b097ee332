// Bridge Street, as it's seen across the river from the office window.
import widgets/list_keys
import ../story/people { Person }
import ../story/scenery { Look, Plot }
import ./backdrop { Backdrop }
import ./east_end
import ./riverside
import ./townsfolk { Walker }
import ./west_end

const street_width = 1600
const ground = 270

// Where a plot begins, and how wide and how high the fluid has to be brushed to cover it.
table extent(plot: Plot) -> (Int, Int, Int) {
  :station => (12, 236, 150)
  :cottage => (266, 124, 172)
  :inn     => (390, 176, 192)
  :shop    => (566, 148, 204)
  :square  => (716, 96, 160)
  :house   => (816, 210, 184)
  :corner  => (1040, 168, 176)
  :mill    => (1222, 186, 210)
  :bridge  => (1422, 168, 44)
  :hills   => (1356, 244, 116)
  :bank    => (530, 60, -22)
}

// How far along the street a plot begins, from 0 to 1.
pub fn distance_to(plot: Plot) -> F64 { F64(extent(plot).0) / F64(street_width) }

// Whatever doesn't look as it did `earlier` is drawn on a patch of fluid.
pub view Street(looks: List<Look>, earlier: List<Look>, people: List<Person>, year: Int) {
  <svg
    class="street"
    viewBox="0 0 {street_width} 360"
    preserveAspectRatio="xMidYMax slice"
    role="group"
    aria-label="Bridge Street"
    tabindex="0"
    on.keydown={
      if event.alt or event.ctrl or event.meta { return }
      look_along(list_keys.move_for(event.key, :row) else return)
      event.prevent_default()
    }
  >
    <Backdrop/>
    for look in looks {
      if not earlier.has(look) { <Whiteout plot={look.plot}/> }
    }
    for look in looks {
      <g
        class="plot"
        class.redrawn={not earlier.has(look)}
        role="img"
        aria-label={look.description}
        data-tip={look.description}
        tabindex="-1"
        transform="translate({extent(look.plot).0} {ground})"
      >
        <Building look={look}/>
      </g>
    }
    // The arrow keys take them in this order, which is from left to right.
    for person in people.sorted_by(it => Int(it)) { <Walker person={person} year={year}/> }
  </svg>
}

// Moves the focus to another building or person, whose tooltip then shows.
fn look_along(move: list_keys.Move) {
  // A bare plot has nothing drawn in it.
  selector = ".street [data-tip]:has(*)"
  sights = Window.find(selector, "data-tip")
  current = sights.find_where(((_, is_focused)) => is_focused)
  next = list_keys.item_after(move, current, sights.size, :wrap, _ => true) else return
  Window.focus_match(selector, next)
}

view Whiteout(plot: Plot) {
  (left, width, height) = extent(plot)

  // The bank is the one plot that's on the near side of the road.
  bottom = if plot == :bank { ground + 46 } else { ground - 10 }

  <path class="whiteout" pathLength="1" d={brush_strokes(left, width, ground - height, bottom)}/>
}

// A zigzag, whose strokes end unevenly as a hand's would.
fn brush_strokes(left: Int, width: Int, top: Int, bottom: Int) -> Text {
  var path = "M{left} {bottom}"
  for x in left..left + width by 22 { path.add(" L{x + 10} {top - x * 7 % 19} L{x + 14} {bottom}") }
  path
}

view Building(look: Look) {
  match look.plot {
    :station => <west_end.Station look={look}/>
    :cottage => <west_end.Cottage look={look}/>
    :inn => <west_end.Inn look={look}/>
    :shop => <west_end.Shop look={look}/>
    :square => <west_end.Square look={look}/>
    :house if look == :garage => <east_end.Garage/>
    :house => <east_end.PearTreeHouse look={look}/>
    :corner if look == :allotments => <east_end.Allotments/>
    :corner if look == :baths => <east_end.Baths/>
    :corner => <east_end.Regal is_bingo={look == :bingo}/>
    :mill if look == :burnt_mill => <east_end.BurntMill/>
    :mill => <east_end.Mill/>
    :bridge => <riverside.Bridge look={look}/>
    :bank if look == :river_wall => <riverside.RiverWall/>
    :bank if look == :lifebelt => <riverside.Lifebelt/>
    :hills if look == :viaduct => <riverside.Viaduct/>
    :bank | :hills => {}
  }
}
