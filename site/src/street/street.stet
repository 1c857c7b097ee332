// Bridge Street, as it's seen across the river from the office window.
import ../story/scenery { Look, Plot }
import ./backdrop { Backdrop }
import ./east_end
import ./riverside
import ./west_end

const ground = 270

table left_edge(plot: Plot) -> Int {
  :station => 12
  :cottage => 266
  :inn     => 390
  :shop    => 566
  :square  => 716
  :house   => 816
  :corner  => 1040
  :mill    => 1222
  :bridge  => 1422
  :hills   => 1356
  :bank    => 400
}

pub view Street(looks: List<Look>) {
  <svg class="street" viewBox="0 0 1600 360" role="group" aria-label="Bridge Street">
    <Backdrop/>
    for look in looks {
      <g
        class="plot"
        role="img"
        aria-label={look.description}
        transform="translate({left_edge(look.plot)} {ground})"
      >
        <Building look={look}/>
      </g>
    }
  </svg>
}

view Building(look: Look) {
  match look.plot {
    :station => <west_end.Station look={look}/>
    :cottage => <west_end.Cottage look={look}/>
    :inn => <west_end.Inn look={look}/>
    :shop => <west_end.Shop look={look}/>
    :square => <west_end.Square look={look}/>
    :house if look == :garage => <east_end.Garage/>
    :house => <east_end.PearTreeHouse look={look}/>
    :corner if look == :allotments => <east_end.Allotments/>
    :corner if look == :baths => <east_end.Baths/>
    :corner => <east_end.Regal is_bingo={look == :bingo}/>
    :mill if look == :burnt_mill => <east_end.BurntMill/>
    :mill => <east_end.Mill/>
    :bridge => <riverside.Bridge look={look}/>
    :bank if look == :river_wall => <riverside.RiverWall/>
    :bank if look == :lifebelt => <riverside.Lifebelt/>
    :hills if look == :viaduct => <riverside.Viaduct/>
    :bank | :hills => {}
  }
}
