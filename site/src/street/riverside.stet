// The bridge, the bank and the valley.
import ../story/scenery { Look }
import ./parts { Flowers }

pub view Viaduct() {
  <g fill="#d5d5c8" stroke="#7d877a" stroke-width="1">
    for i in 0..7 {
      <path d="M{i * 36} -104 h36 v72 h-4 v-44 a14 16 0 0 0 -28 0 v44 h-4 z"/>
    }
    <rect y="-108" width="252" height="5"/>
  </g>
}

pub view Bridge(look: Look) {
  match look {
    :timber_bridge => {
      <path
        d="M30 28 v44 M84 28 v44 M138 28 v44 M30 32 l54 32 l54 -32"
        stroke="#5b4636"
        stroke-width="5"
      />
      <rect width="168" height="30" fill="#a9865c"/>
      <path
        d="M0 -16 h168 M4 0 v-20 M44 0 v-20 M84 0 v-20 M124 0 v-20 M164 0 v-20"
        stroke="#5b4636"
        stroke-width="3"
      />
    }
    :concrete_bridge => {
      <path d="M0 30 h168 v12 h-36 v32 h-14 v-32 h-68 v32 h-14 v-32 h-36 z" fill="#b9bab4"/>
      <rect width="168" height="30" fill="#b9ab93"/>
      <path
        d="M0 -16 h168 M0 -8 h168 M4 0 v-16 M57 0 v-16 M111 0 v-16 M164 0 v-16"
        stroke="#59626b"
        stroke-width="2.5"
      />
    }
    :stone_bridge => {
      <path
        d="M0 30 h168 v46 h-12 a32 34 0 0 0 -64 0 h-16 a32 34 0 0 0 -64 0 h-12 z"
        fill="#dcc496"
      />
      <rect width="168" height="30" fill="#b9ab93"/>
      <path d="M0 0 v-14 q84 -20 168 0 v14 z" fill="#dcc496"/>
      <path
        d="M7 76 a37 39 0 0 1 74 0 M87 76 a37 39 0 0 1 74 0 M4 -8 h160"
        stroke-width="7"
        stroke-linecap="butt"
        stroke-dasharray="1 9"
        opacity="0.5"
      />
      <path d="M84 -24 v-30" stroke-width="3"/>
      <circle cx="84" cy="-59" r="6" fill="#fbdf94"/>
    }
    else => <rect
      x="-1430"
      y="-26"
      width="1620"
      height="120"
      fill="#56808a"
      opacity="0.88"
      stroke="#b5d2d0"
    />
  }
}

pub view RiverWall() {
  <rect x="-540" y="27" width="1434" height="29" fill="#b5ad9c"/>
  <path d="M-540 33 h1434 M-540 45 h1434" stroke-width="1"/>
  <path
    d="M-540 39 h1434 M-524 51 h1418"
    stroke-width="11"
    stroke-linecap="butt"
    stroke-dasharray="1 31"
  />
}

pub view Lifebelt() {
  <path d="M18 50 v-30" stroke="#5b4636" stroke-width="4"/>
  <circle cx="18" cy="28" r="9" stroke="#fffaf0" stroke-width="6"/>
  <circle
    cx="18"
    cy="28"
    r="9"
    stroke="#c9483c"
    stroke-width="6"
    stroke-linecap="butt"
    stroke-dasharray="7.07"
  />
  <Flowers x={28} y={46}/>
}
