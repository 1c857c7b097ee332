import ../story/likenesses { likeness }
import ../story/people { Person }

const spacing = 84

// Each person has their own stretch of the road, so that it shows when one of them is missing.
pub view Walker(person: Person, year: Int) {
  looks = likeness(person)
  place = Int(person)
  size = min(0.6 + F64(year - person.born) * 0.03, 1.1)

  <g
    class="walker"
    role="img"
    aria-label={person.full_name()}
    data-tip="{person.full_name()}, born {person.born}"
    tabindex="-1"
    transform="translate({70 + place * spacing} {288 + place % 3 * 4}) scale({size})"
    stroke-width="1.2"
  >
    <g
      class="strolling"
      style.animation-duration="{9 + place % 5}s"
      style.animation-delay="{-place * 3}s"
    >
      <path class="leg" d="M-2 -11 v11" stroke-width="2.6"/>
      <path class="leg" d="M2 -11 v11" stroke-width="2.6"/>
      <path d="M-7 -9 l2 -16 q5 -4 10 0 l2 16 z" fill={looks.coat}/>
      <circle cy="-31" r="5.5" fill={looks.skin}/>
      <path d="M-6 -31 a6 6 0 0 1 12 0 q-6 -4 -12 0 z" fill={looks.hair}/>
    </g>
  </g>
}
