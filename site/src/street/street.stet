// Bridge Street, as it's seen across the river from the office window.
import ../story/scenery { Look, Plot }
import ./backdrop { Backdrop }
import ./west_end

const ground = 270

table left_edge(plot: Plot) -> Int {
  :station => 12
  :cottage => 266
  :inn     => 390
  :shop    => 566
  :square  => 716
  else     => 0
}

pub view Street(looks: List<Look>) {
  <svg class="street" viewBox="0 0 1600 360" role="group" aria-label="Bridge Street">
    <Backdrop/>
    for look in looks {
      <g
        class="plot"
        role="img"
        aria-label={look.description}
        transform="translate({left_edge(look.plot)} {ground})"
      >
        <Building look={look}/>
      </g>
    }
  </svg>
}

view Building(look: Look) {
  match look.plot {
    :station => <west_end.Station look={look}/>
    :cottage => <west_end.Cottage look={look}/>
    :inn => <west_end.Inn look={look}/>
    :shop => <west_end.Shop look={look}/>
    :square => <west_end.Square look={look}/>
    else => {}
  }
}
