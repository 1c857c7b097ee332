// The buildings from Pear Tree House to the mill.
import ../story/scenery { Look }
import ./parts { Chimney, Door, Flowers, Pane, Roof, Sign, Smoke, Wall, Weeds, Windows }

pub view PearTreeHouse(look: Look) {
  is_decayed = look == :decayed_house
  pane = if is_decayed { Pane.boarded } else { Pane.lit }

  <Chimney x={18} y={-162} is_smoking={not is_decayed}/>
  <Chimney x={112} y={-162}/>
  <Wall width={146} height={132} color={if is_decayed { "#9a8878" } else { "#b8664c" }}/>
  <Roof y={-132} width={146}/>
  <Windows x={16} y={-114} count={3} step={46} pane={pane}/>
  <Windows x={16} y={-54} count={2} step={92} pane={if is_decayed { :dark } else { :lit }}/>
  <path d="M53 0 v-58 h-4 l24 -13 l24 13 h-4 v58 z" fill="#efe5cf"/>
  <Door x={60} color={if look == :yellow_house { "#f7c92e" } else { "#3d4756" }}/>
  if is_decayed {
    <path d="M44 -138 l8 -16 l14 4 l10 -8 l12 14 l-12 7 z" fill="#2c2622"/>
    <Weeds x={10}/><Weeds x={44}/><Weeds x={100}/><Weeds x={132}/>
  }
  if look == :yellow_house { <Flowers x={13} y={-21}/><Flowers x={105} y={-21}/> }
  <PearTree has_fruit={not is_decayed}/>
}

view PearTree(has_fruit: Bool) {
  <path
    d="M176 0 q4 -40 -2 -110 M177 -50 l-20 -40 M177 -60 l20 -36"
    stroke="#5b4636"
    stroke-width="7"
  />
  if has_fruit {
    <path
      d="M150 -66 q-22 -10 -10 -32 q-6 -26 16 -30 q16 -24 36 -4 q22 4 18 28 q12 26 -10 36 q-24 14 -50 2 z"
      fill="#6f9450"
    />
    for (x, y) in [(153, -84), (162, -112), (178, -92), (188, -118), (197, -82)] key (x, y) {
      <path
        d="M{x} {y} q3 0 3 4 a4.5 4.5 0 1 1 -6 0 q0 -4 3 -4 z"
        fill="#ecd04c"
        stroke-width="0.8"
      />
    }
  }
}

pub view Garage() {
  <Wall x={60} width={144} height={66} color="#d9d8d0"/>
  <rect x="140" y="-50" width="54" height="50" fill="#7f8a92"/>
  <path d="M140 -40 h54 M140 -30 h54 M140 -20 h54 M140 -10 h54" stroke-width="1"/>
  <path d="M12 0 v-76 h5 v76 z M118 0 v-76 h5 v76 z M176 -66 v-50 h4 v50 z" fill="#f1ece0"/>
  <Sign x={0} y={-92} width={140} words="CRAKE MOTORS" color="#c9483c"/>
  <circle cx="178" cy="-134" r="21" fill="#f0c23b"/>
  <text x="178" y="-130" fill="#3a2f2a">"OIL"</text>
  for x in [36, 80] {
    <rect x={x} y="-40" width="18" height="40" rx="3" fill="#c9483c"/>
    <rect x={x + 3} y="-35" width="12" height="10" fill="#fffaf0" stroke-width="1"/>
    <circle cx={x + 9} cy="-46" r="6" fill="#fffaf0"/>
    <path d="M{x + 18} -30 q10 4 6 20 q-4 6 -6 -6" stroke-width="2"/>
  }
}

pub view Allotments() {
  <path d="M112 0 v-42 l26 -16 l26 16 v42 z" fill="#8b6b4a"/>
  <rect x="128" y="-34" width="20" height="34" fill="#3f6b54"/>
  for x in [8, 42, 76] {
    <path d="M{x} 0 l14 -52 l14 52 z" fill="#6f9450" stroke="none"/>
    <path d="M{x} 0 l17 -62 M{x + 28} 0 l-17 -62" stroke="#7a5236"/>
    <circle cx={x + 30} cy="-7" r="7" fill="#a8c078"/>
  }
}

pub view Regal(is_bingo: Bool) {
  color: Literal = if is_bingo { "#b0457f" } else { "#a8382f" }

  <path
    d="M0 0 v-118 h26 v-20 h30 v-24 h56 v24 h30 v20 h26 v118 z"
    fill={if is_bingo { "#cfc6b4" } else { "#f7ebcd" }}
  />
  <path
    d="M72 -154 v26 M84 -172 v44 M96 -154 v26 M10 -106 h22 M10 -97 h22 M136 -106 h22 M136 -97 h22"
    stroke="#4f8f88"
    stroke-width="4"
  />
  <text class="large" x="84" y="-95" fill={color}>
    if is_bingo { "BINGO" } else { "REGAL" }
  </text>
  <Sign
    x={6}
    y={-76}
    width={156}
    words={if is_bingo { "EYES DOWN AT 7" } else { "BRIEF ENCOUNTER" }}
    color="#fffaf0"
    ink="#3a2f2a"
  />
  <rect x="50" y="-48" width="68" height="48" fill={color}/>
  <path d="M57 -41 h22 v26 h-22 z M89 -41 h22 v26 h-22 z" fill="#fbdf94"/>
  <path
    d="M14 -48 h24 v34 h-24 z M130 -48 h24 v34 h-24 z"
    fill={if is_bingo { "#a49d90" } else { "#e39b4b" }}
  />
  if not is_bingo {
    <path d="M10 -55 h150" stroke="#f0b429" stroke-width="4" stroke-dasharray="0 9.8"/>
  }
}

pub view Baths() {
  <path d="M14 -96 a70 54 0 0 1 140 0 z" fill="#b7dcdc"/>
  <path d="M84 -96 v-54 M84 -96 l-48 -39 M84 -96 l48 -39 M52 -96 a32 25 0 0 1 64 0"/>
  <Wall width={168} height={96} color="#e7e2d2"/>
  <rect y="-18" width="168" height="18" fill="#5aa0a8"/>
  <Sign x={20} y={-84} width={128} words="PUBLIC BATHS" color="#2f6690"/>
  <circle cx="34" cy="-42" r="13" fill="#b7dcdc"/>
  <circle cx="134" cy="-42" r="13" fill="#b7dcdc"/>
  <Door x={71} color="#2f6690"/>
}

pub view Mill() {
  <Smoke x={166} y={-232}/>
  <path d="M154 -150 l4 -68 h-3 v-8 h22 v8 h-3 l4 68 z" fill="#9c5b45"/>
  <path d="M0 -164 l46 -22 v22 l47 -22 v22 l47 -22 v22 z" fill="#66707c"/>
  <Wall width={186} height={164} color="#ad6a4f"/>
  <Sign x={28} y={-156} width={130} words="WITHY MILLS" color="#3a2f2a"/>
  <Windows x={14} y={-130} count={5} step={34}/>
  <Windows x={14} y={-90} count={5} step={34}/>
  <Windows x={14} y={-48} count={2} step={136}/>
  <path d="M68 0 v-28 a25 20 0 0 1 50 0 v28 z M93 0 v-48" fill="#3f6b54"/>
}

pub view BurntMill() {
  <path d="M152 -60 l5 -128 l7 8 l5 -12 l7 10 l4 122 z" fill="#5e4a42"/>
  <path d="M40 -110 l52 -44 M76 -90 l54 -40 M120 -84 l-16 -58" stroke="#2c2622" stroke-width="5"/>
  <path
    d="M0 0 v-164 h26 l8 14 l14 4 l4 12 h22 l6 26 l22 10 l16 -4 l10 26 l24 8 l14 -10 l20 6 v72 z"
    fill="#75594c"
  />
  <path
    d="M10 -100 q-4 -44 14 -58 q18 20 16 58 z M76 -60 q0 -30 14 -42 q20 14 18 42 z"
    fill="#2c2622"
    opacity="0.55"
    stroke="none"
  />
  for (x, y) in [(14, -130), (48, -130), (14, -90), (48, -90), (82, -90), (14, -48), (150, -48)]
      key (x, y) {
    <rect x={x} y={y} width="22" height="30" fill="#2c2622"/>
  }
  <path d="M68 0 v-28 a25 20 0 0 1 50 0 v28 z" fill="#2c2622"/>
  <Sign x={54} y={-30} width={78} words="KEEP OUT" color="#efe5cf" ink="#a8382f"/>
  <Weeds x={44}/><Weeds x={140}/><Weeds x={180}/>
}
