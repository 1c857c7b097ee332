import ../story/likenesses { Extra, Likeness, likeness }
import ../story/people { Person }
import ../story/town

pub type Mood = glad | grave | troubled

const grown_up_age = 16

// A portrait is always beside its sitter's name, so screen readers can skip it.
pub view Portrait(person: Person, mood: Mood = :grave) {
  looks = likeness(person)
  is_child = town.this_year - person.born < grown_up_age

  <svg class="portrait" viewBox="0 0 120 140" aria-hidden="true">
    <g transform={if is_child { "translate(10 24) scale(0.84)" } else { "scale(1)" }}>
      <BackHair looks={looks}/>
      <path d="M8 142 q2 -36 40 -42 h24 q38 6 40 42 z" fill={looks.coat}/>
      <path d="M46 100 l14 34 l14 -34 z" fill="#f7f0de"/>
      <path d="M42 102 l-5 12 l23 26 l23 -26 l-5 -12" opacity="0.4"/>
      <path d="M51 86 v15 q9 11 18 0 v-15 z" fill={looks.skin}/>
      <circle cx="33" cy="63" r="5" fill={looks.skin}/>
      <circle cx="87" cy="63" r="5" fill={looks.skin}/>
      <path d="M34 56 a26 28 0 0 1 52 0 v8 q-2 28 -26 30 q-24 -2 -26 -30 z" fill={looks.skin}/>
      <Face mood={mood}/>
      <FrontHair looks={looks}/>
      for extra in looks.extras { <Accessory extra={extra} looks={looks}/> }
    </g>
  </svg>
}

view Face(mood: Mood) {
  <g stroke="none">
    <circle cx="43" cy="72" r="5.5" fill="#d9604a" opacity="0.25"/>
    <circle cx="77" cy="72" r="5.5" fill="#d9604a" opacity="0.25"/>
    <g class="eyes" fill="#2a211c">
      <ellipse cx="49" cy="62" rx="2.2" ry="2.8"/>
      <ellipse cx="71" cy="62" rx="2.2" ry="2.8"/>
    </g>
  </g>
  <path d="M60 63 q-6 10 1 10"/>
  match mood {
    :glad => <path d="M44 53 q5 -4 10 -1 M66 52 q5 -3 10 1 M51 80 q9 9 18 0"/>
    :grave => <path d="M44 53 l10 -1 M66 52 l10 1 M54 83 q6 1 12 0"/>
    :troubled => <path d="M43 55 q7 0 11 -5 M66 50 q4 5 11 5 M53 85 q7 -5 14 0"/>
  }
}

view BackHair(looks: Likeness) {
  <g fill={looks.hair}>
    match looks.cut {
      :bun => <circle cx="60" cy="21" r="13"/>
      :bob => <path d="M27 88 q-8 -66 33 -66 t33 66 q-33 8 -66 0 z"/>
      :long => <path d="M22 116 q0 -94 38 -94 t38 94 z"/>
      :curls => {
        for i, spot in [(32, 74), (28, 56), (34, 38), (50, 28)] key i {
          <circle cx={spot.0} cy={spot.1} r="12"/>
          <circle cx={120 - spot.0} cy={spot.1} r="12"/>
        }
      }
      :puffs => {
        <circle cx="28" cy="32" r="16"/>
        <circle cx="92" cy="32" r="16"/>
      }
      else => {}
    }
  </g>
}

view FrontHair(looks: Likeness) {
  <g fill={looks.hair}>
    match looks.cut {
      :bun | :long
        | :puffs => <path d="M32 60 q-3 -35 28 -35 t28 35 q-8 -17 -28 -23 q-20 6 -28 23 z"/>
      :bob | :parted => <path d="M32 60 q-4 -37 28 -36 t28 36 q-8 -8 -12 -22 q-14 10 -37 9 z"/>
      :curls => <path d="M33 54 q-2 -30 27 -30 t27 30 q-10 0 -11 -11 q-10 5 -16 -3 q-6 8 -16 3 q-1 11 -11 11 z"/>
      :cropped => <path d="M33 58 q-3 -33 27 -33 t27 33 l-7 -17 q-20 -6 -40 0 z"/>
      :mop => <path d="M30 64 q-8 -42 30 -42 t30 42 l-9 -20 l-7 4 l-6 -7 l-8 6 l-7 -6 l-7 7 l-6 -4 z"/>
      :thinning => <path d="M33 60 q-4 -16 8 -24 q1 14 -8 24 z M87 60 q4 -16 -8 -24 q-1 14 8 24 z"/>
    }
  </g>
}

view Accessory(extra: Extra, looks: Likeness) {
  match extra {
    :glasses => {
      <circle cx="49" cy="62" r="7.5"/>
      <circle cx="71" cy="62" r="7.5"/>
      <path d="M57 61 h6 M41 61 l-7 -2 M79 61 l7 -2"/>
    }
    :moustache => <path
      d="M47 80 q5 -8 13 -4 q8 -4 13 4 q-8 1 -13 -1 q-5 2 -13 1 z"
      fill={looks.hair}
    />
    :pearls => <path
      d="M46 103 q14 20 28 0"
      stroke="#d9b96a"
      stroke-width="4.5"
      stroke-dasharray="0 5"
    />
    :tie => <path d="M56 107 h8 l-2 6 l3 11 l-5 10 l-5 -10 l3 -11 z" fill="#7c2f2f"/>
    :freckles => <path
      d="M42 70 h0 m4 2 h0 m2 -3 h0 M78 70 h0 m-4 2 h0 m-2 -3 h0"
      stroke="#a8623a"
    />
    :peaked_cap => {
      <path d="M33 42 l-6 -18 q33 -14 66 0 l-6 18 z" fill={looks.coat}/>
      <path d="M35 38 h50" stroke="#dcbb72" stroke-width="3"/>
      <path d="M31 42 h58 q-29 12 -58 0 z" fill="#22252b"/>
    }
    :flat_cap => <path d="M29 46 q-2 -26 31 -25 t31 25 q-31 -8 -62 0 q31 4 62 0" fill="#8a7a60"/>
    :brimmed_hat => {
      <path d="M36 38 l4 -22 q20 -7 40 0 l4 22 z" fill={looks.coat}/>
      <path d="M37 30 h46 l1 8 h-48 z" fill="#3a2f2a"/>
      <path d="M18 40 q42 -8 84 0 q-42 12 -84 0 z" fill={looks.coat}/>
    }
  }
}
