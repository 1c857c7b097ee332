// The pieces that buildings share. Each building stands on y = 0, so upward is negative.

pub type Pane = lit | dark | boarded

pub view Wall(x: Int = 0, width: Int, height: Int, color: Literal) {
  <rect x={x} y={-height} width={width} height={height} fill={color}/>
  <rect x={x} y={-height} width={width} height={height} fill="url(#bricks)" stroke="none"/>
  <rect x={x} y={-height} width={width} height="6" fill="#0002" stroke="none"/>
}

pub view Roof(x: Int = 0, y: Int, width: Int, color: Literal = "#66707c") {
  <path d="M{x - 5} {y} l18 -32 h{width - 26} l18 32 z" fill={color}/>
  <path d="M{x + 2} {y - 11} h{width - 4} M{x + 8} {y - 22} h{width - 16}" opacity="0.25"/>
}

pub view Chimney(x: Int, y: Int, is_smoking: Bool = false) {
  <path d="M{x + 4} {y - 20} v-7 h8 v7 M{x} {y} v-20 h16 v20 z" fill="#ad6a4f"/>
  if is_smoking { <Smoke x={x + 8} y={y - 32}/> }
}

pub view Smoke(x: Int, y: Int) {
  <g class="smoke" transform="translate({x} {y})" stroke="none" fill="#fffaf0">
    <circle r="6"/><circle r="6"/><circle r="6"/>
  </g>
}

// A row of sash windows, whose left edges are `step` apart.
pub view Windows(x: Int, y: Int, count: Int = 1, step: Int = 0, pane: Pane = :lit) {
  for i in 0..count {
    <g transform="translate({x + i * step} {y})">
      <rect width="22" height="30" fill={if pane == :lit { "#fbdf94" } else { "#46505c" }}/>
      <path d="M11 0 v30 M0 15 h22" stroke-width="1"/>
      <rect x="-3" y="30" width="28" height="3" fill="#efe5cf" stroke-width="1"/>
      if pane == :boarded {
        <path
          d="M-4 4 l30 5 v7 l-30 -5 z M-4 22 l30 -5 v7 l-30 5 z"
          fill="#b79b72"
          stroke-width="1"
        />
      }
    </g>
  }
}

pub view Door(x: Int, color: Literal) {
  <path d="M{x} -42 a13 13 0 0 1 26 0 z" fill="#f4ead2"/>
  <rect x={x} y="-42" width="26" height="42" fill={color}/>
  <path
    d="M{x + 5} -36 h16 v12 h-16 z M{x + 5} -17 h16 v12 h-16 z"
    stroke-width="1"
    opacity="0.35"
  />
}

pub view Sign(x: Int, y: Int, width: Int, words: Str, color: Literal, ink: Literal = "#fbf1d6") {
  <rect x={x} y={y} width={width} height="17" rx="2" fill={color}/>
  <text x={x + width / 2} y={y + 13} fill={ink}>{words}</text>
}

pub view Flowers(x: Int, y: Int) {
  <g transform="translate({x} {y})" stroke-width="1">
    <path d="M0 0 q3 -12 8 -5 q6 -9 12 0 q5 -7 8 5 z" fill="#5f8a4c"/>
    for i in 0..4 {
      <circle cx={4 + i * 7} cy={-5 - i % 2 * 3} r="2.8" fill="#d6453d" stroke="none"/>
    }
    <rect width="28" height="6" fill="#7a5236"/>
  </g>
}

pub view Weeds(x: Int) {
  <path
    d="M{x} 0 q-2 -12 -9 -17 M{x} 0 q1 -14 -1 -25 M{x} 0 q3 -12 10 -16"
    stroke="#55703f"
    stroke-width="2"
  />
}

pub view ClockFace(x: Int, y: Int, size: Int) {
  <circle cx={x} cy={y} r={size} fill="#fffaf0"/>
  <path d="M{x - size / 2} {y + size / 3} L{x} {y} h{size - 2}" stroke-width="1.2"/>
}
