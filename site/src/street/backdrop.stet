// The parts of the view that no correction changes.

pub view Backdrop() {
  <defs>
    <linearGradient id="sky" x2="0" y2="1">
      <stop offset="0" stop-color="#86aab8"/>
      <stop offset="0.6" stop-color="#e6cfa6"/>
      <stop offset="1" stop-color="#f0bd86"/>
    </linearGradient>
    <pattern id="bricks" width="46" height="34" patternUnits="userSpaceOnUse">
      <path d="M4 8 h10 M9 12 h10 M29 26 h11" stroke="#3a2f2a" stroke-width="1" opacity="0.18"/>
    </pattern>
  </defs>
  <g stroke="none">
    <rect width="1600" height="270" fill="url(#sky)"/>
    <circle cx="96" cy="112" r="34" fill="#fdeab8"/>
    <g class="clouds" fill="#fbf3e0" opacity="0.6">
      for i, x in [170, 600, 980, 1420] key i {
        <path d="M{x} {58 - i % 2 * 18} q4 -18 28 -14 q16 -22 44 -6 q30 -6 36 12 q20 -2 24 8 z"/>
      }
    </g>
    <path
      d="M0 170 q160 -50 380 -20 t440 10 t400 -30 q130 0 290 90 q50 -60 90 -76 v130 h-1600 z"
      fill="#a2ad92"
    />
    <path d="M752 270 v-130 l18 -84 l18 84 v50 h40 l16 22 v58 z" fill="#8c9690"/>
    <path d="M0 226 q200 -34 420 -6 t480 0 t420 4 t280 16 v34 h-1600 z" fill="#82966c"/>
    <rect y="310" width="1600" height="50" fill="#5f8f9b"/>
    <path d="M1420 312 q10 -50 84 -66 h34 q0 40 62 50 v16 z" fill="#5f8f9b"/>
  </g>
  <path
    class="ripples"
    d="M-60 336 h1800 M-10 350 h1800"
    stroke="#b5d2d0"
    stroke-dasharray="26 60 10 44"
  />
  <path d="M-4 270 h1432 v30 h-1432 z M1584 270 h20 v30 h-20 z" fill="#b9ab93"/>
  <path d="M0 279 h1428" opacity="0.3"/>
  <path d="M-4 300 h1432 l6 24 h-1438 z M1584 300 h20 v24 h-26 z" fill="#738a55"/>
}
