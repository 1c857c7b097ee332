// The last clerk's letter, which is how the game explains itself.

pub view Letter() {
  <article class="letter">
    <Bottle/>
    <div>
      <h2>"To the new clerk"</h2>
      <p>
        "People will ask you to correct the register. Be careful with the bottle: "
        <b>"whatever you write on this fluid is what happened,"</b>
        " and all that came after will follow suit. Watch the window."
      </p>
      <p>
        "While it’s wet, everyone whose life you’ve changed remembers both, and will come and tell you so. "
        <b>"Wipe it off"</b>
        " as often as you like, and no harm is done. "
        <b>"Let it set,"</b>
        " or dither too long, and it’s for ever. Only you will know."
      </p>
      <p>
        "There is enough for one a day, until Saturday. It needn’t be the one that they ask for."
      </p>
      <p>
        "If a loss can be mended by one correction on a later day, you may "
        <b>"give your word,"</b>
        " once with each dab. It sets with the fluid, or goes with the rag. They will forget, so "
        <b>"Your word"</b>
        " keeps count: kept while the loss is put right and all concerned are alive, owed while it still could be, and broken after that."
      </p>
      <p class="signature">"Ivy Quill (Miss), retired"</p>
    </div>
  </article>
}

view Bottle() {
  <svg
    viewBox="0 0 90 150"
    aria-hidden="true"
    stroke="#33291f"
    stroke-width="1.5"
    stroke-linejoin="round"
  >
    <path d="M4 141 q-2 -8 20 -8 h44 q22 2 18 9 q-12 8 -42 5 q-34 3 -40 -6 z" fill="#fff"/>
    <path
      d="M33 50 v10 q-19 4 -19 20 v52 q0 8 8 8 h46 q8 0 8 -8 v-52 q0 -16 -19 -20 v-10 z"
      fill="#3f6b74"
    />
    <path d="M29 50 l5 -44 h22 l5 44 z" fill="#9c3327"/>
    <path d="M39 12 l-2 32 M45 12 v32 M51 12 l2 32" opacity="0.4"/>
    <path d="M31 50 h28 v9 q3 14 -2 14 t-4 -12 q-8 -4 -13 2 q-4 8 -6 -3 h-3 z" fill="#fff"/>
    <rect x="14" y="86" width="62" height="40" fill="#efe3c6"/>
    <g stroke="none" text-anchor="middle" font-weight="700">
      <text x="45" y="105" font-size="13" fill="#9c3327">"ERRATA"</text>
      <text x="45" y="118" font-size="8" fill="#33291f">"dries for good"</text>
    </g>
  </svg>
}
