// The buildings from the station to the square.
import ../story/scenery { Look }
import ./parts { Chimney, ClockFace, Door, Flowers, Pane, Roof, Sign, Smoke, Wall, Weeds, Windows }

pub view Station(look: Look) {
  is_closed = look == :closed_station
  pane = if is_closed { Pane.boarded } else { Pane.lit }

  match look {
    :steam_station => <SteamEngine/>
    :saved_station => <Railcar/>
    else => <DeadSignal/>
  }
  <Chimney x={196} y={-122} is_smoking={not is_closed}/>
  <Wall x={96} width={140} height={92} color={if is_closed { "#a48c7b" } else { "#c17d5c" }}/>
  <Roof x={96} y={-92} width={140}/>
  <path d="M140 -92 v-22 l26 -26 l26 26 v22 z" fill="#e9dcc0"/>
  <ClockFace x={166} y={-110} size={11}/>
  <Sign
    x={112}
    y={-86}
    width={108}
    words={if is_closed { "CLOSED" } else { "WITHY CROSS" }}
    color={if is_closed { "#6d665e" } else { "#7c2f2f" }}
  />
  <Windows x={112} y={-48} count={2} step={86} pane={pane}/>
  <Door x={153} color={if is_closed { "#6d665e" } else { "#3f6b54" }}/>
  <path d="M90 -66 h152 v6 h-152 z" fill="#efe5cf"/>
  if is_closed { <Weeds x={104}/><Weeds x={186}/><Weeds x={230}/> }
  if look == :saved_station { <Flowers x={109} y={-14}/><Flowers x={195} y={-14}/> }
}

view SteamEngine() {
  <Smoke x={23} y={-80}/>
  <path d="M18 -52 l-2 -20 h14 l-2 20 M42 -52 q7 -22 14 0" fill="#33363b"/>
  <rect x="8" y="-54" width="64" height="32" rx="10" fill="#3f6b54"/>
  <path d="M68 -22 v-48 h32 v48 z" fill="#3f6b54"/>
  <rect x="76" y="-63" width="14" height="14" fill="#fbdf94"/>
  <rect x="2" y="-24" width="98" height="6" fill="#a8382f"/>
  for x in [22, 50, 78] {
    <circle cx={x} cy="-12" r="12" fill="#4a4d52"/>
  }
  <path d="M22 -9 h56" stroke="#d9d2c2" stroke-width="3"/>
}

view Railcar() {
  <circle cx="28" cy="-8" r="8" fill="#4a4d52"/>
  <circle cx="50" cy="-8" r="8" fill="#4a4d52"/>
  <path d="M100 -12 h-96 v-36 q2 -20 22 -20 h74 z" fill="#2f6690"/>
  <path d="M4 -12 v-28 h14 v28 z" fill="#f0c23b"/>
  for x in [14, 42, 70] {
    <rect x={x} y="-58" width="20" height="16" rx="3" fill="#fbdf94"/>
  }
}

view DeadSignal() {
  <path d="M40 0 l6 -104 h5 l-4 104 z" fill="#cfc6b4"/>
  <path d="M48 -98 l-24 26 l6 5 l22 -25 z" fill="#a8624f"/>
  <path
    d="M0 -24 h34 M0 -12 h96 M58 -24 l38 5 M8 0 v-30 M28 0 v-30 M66 0 l3 -30 M86 0 v-28"
    stroke="#7a6a58"
    stroke-width="3"
  />
  <Weeds x={18}/><Weeds x={56}/><Weeds x={78}/>
}

pub view Cottage(look: Look) {
  <Chimney x={20} y={-146} is_smoking={true}/>
  <Wall
    width={124}
    height={116}
    color={match look {
      :surgery => "#f1ece0"
      :famous_cottage => "#e6b7ad"
      else => "#dccba6"
    }}
  />
  <Roof y={-116} width={124} color="#a85f48"/>
  <Windows x={18} y={-104} count={2} step={66}/>
  <Windows x={18} y={-46}/>
  <Door x={82} color={if look == :surgery { "#2f6690" } else { "#5b4636" }}/>
  match look {
    :piano_cottage => <Sign
      x={6}
      y={-67}
      width={72}
      words="PIANO 6d"
      color="#fffaf0"
      ink="#3a2f2a"
    />
    :surgery => {
      <Sign x={6} y={-67} width={72} words="SURGERY" color="#2f6690"/>
      <path d="M58 -42 h7 v7 h7 v7 h-7 v7 h-7 v-7 h-7 v-7 h7 z" fill="#3f8b64" stroke-width="1"/>
    }
    :famous_cottage => {
      <circle cx="61" cy="-58" r="12" fill="#2c5aa0"/>
      <text x="61" y="-54" fill="#fff">"♪"</text>
    }
    else => {}
  }
}

pub view Inn(look: Look) {
  is_shut = look == :shut_inn
  pane = if is_shut { Pane.boarded } else { Pane.lit }

  <Chimney x={140} y={-166} is_smoking={not is_shut}/>
  <Wall width={176} height={62} color={if is_shut { "#8f8073" } else { "#9c5b45" }}/>
  <Roof y={-136} width={176} color="#7d6a55"/>
  <path
    d="M0 -62 v-74 h44 l44 -50 l44 50 h44 v74 z"
    fill={if is_shut { "#cbc3b2" } else { "#f4ead2" }}
  />
  <path
    d="M44 -136 h88 M88 -184 v48 M66 -160 l22 24 l22 -24 M58 -136 v58 M118 -136 v58"
    stroke="#4d3a2c"
    stroke-width="4"
  />
  <Windows x={18} y={-124} count={3} step={59} pane={if is_shut { :dark } else { :lit }}/>
  <Sign
    x={20}
    y={-78}
    width={136}
    words={if is_shut { "THE FER  YM N" } else { "THE FERRYMAN" }}
    color="#2f4a3c"
  />
  <Windows x={24} y={-48} count={2} step={106} pane={pane}/>
  <Door x={75} color="#2f4a3c"/>
  if look == :flowery_inn {
    for x in [15, 74, 133] { <Flowers x={x} y={-91}/> }
  }
  if look == :boating_inn {
    <Boat x={-10} color="#c9483c"/><Boat x={60} color="#f0c23b"/><Boat x={130} color="#f4ead2"/>
  }
}

view Boat(x: Int, color: Literal) {
  <g class="bobbing">
    <path d="M{x} 64 q30 5 60 -2 q-5 15 -16 16 h-36 q-7 -4 -8 -14 z" fill={color}/>
    <path d="M{x + 22} 58 l18 24" stroke="#7a5236" stroke-width="2.5"/>
  </g>
}

table shop_front(look: Look) -> (Str, Literal) {
  :old_bakery   => ("J. BELL, BAKER", "#7a5236")
  :doras_bakery => ("DORA BELL", "#b8443a")
  :clock_bakery => ("BREAD & CLOCKS", "#2c7873")
  :builders     => ("CRAKE, BUILDER", "#3d4756")
  else          => ("TO LET", "#8a8378")
}

pub view Shop(look: Look) {
  (words, color) = shop_front(look)

  <Chimney x={112} y={-180}/>
  <Wall width={148} height={150} color="#d4a56c"/>
  <Roof y={-150} width={148}/>
  <Windows
    x={18}
    y={-132}
    count={3}
    step={45}
    pane={if look == :empty_shop { :dark } else { :lit }}
  />
  <rect x="4" y="-68" width="140" height="68" fill={color}/>
  <Sign x={4} y={-85} width={140} words={words} color={color}/>
  <rect
    x="12"
    y="-58"
    width="90"
    height="44"
    fill={if look == :empty_shop { "#c9cbc6" } else { "#fbe9b8" }}
  />
  <Door x={110} color={color}/>
  match look {
    :builders => <path
      d="M12 -51 h90 M12 -44 h90 M12 -37 h90 M12 -30 h90 M30 -58 v28 M84 -58 v28"
      stroke="#8a8378"
    />
    :empty_shop => <path
      d="M22 -24 q10 -34 18 -14 t18 -4 t16 6 t18 -10"
      stroke="#fff"
      stroke-width="6"
    />
    else => <Loaves has_clocks={look == :clock_bakery} color={color}/>
  }
}

view Loaves(has_clocks: Bool, color: Literal) {
  for x in [28, 57, 86] {
    <path d="M{x - 11} -14 q0 -13 11 -13 t11 13 z" fill="#cf8d45" stroke-width="1"/>
    if has_clocks { <ClockFace x={x} y={-39} size={8}/> }
  }
  for i in 0..10 {
    <path
      d="M{4 + i * 14} -68 h14 v10 a7 6 0 0 1 -14 0 z"
      fill={if i % 2 == 0 { "#fffaf0" } else { color }}
      stroke-width="1"
    />
  }
}

pub view Square(look: Look) {
  <path d="M22 0 v-7 h8 v-7 h36 v7 h8 v7 z" fill="#cfc6b4"/>
  match look {
    :cross => {
      <path d="M43 -14 v-58 h-15 v-10 h15 v-16 h10 v16 h15 v10 h-15 v58 z" fill="#ece7db"/>
      <circle cx="48" cy="-20" r="8" stroke="#c9302c" stroke-width="5"/>
    }
    :clock => {
      <path
        d="M38 -14 l6 -20 v-62 h8 v62 l6 20 z M28 -96 v-40 l20 -16 l20 16 v40 z"
        fill="#2c7873"
      />
      <circle cx="48" cy="-155" r="4" fill="#f0c23b"/>
      <ClockFace x={48} y={-116} size={15}/>
    }
    else => {
      <path d="M42 -14 v-42 q6 -10 12 0 v42 z" fill="#46505c"/>
      <path d="M42 -42 h-9 v6 M54 -52 q14 2 14 24" stroke-width="3"/>
    }
  }
}
