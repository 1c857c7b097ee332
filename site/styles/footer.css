/* The counter's footer, which is the blotter while fluid is wet. */
.counter > footer {
  position: sticky;
  bottom: 0;
  display: flex;
  flex-wrap: wrap;
  align-items: center;
  justify-content: flex-end;
  gap: 8px 10px;
  margin-top: auto;
  padding: 10px 16px;
  border-top: 6px solid #6d4a33;
  border-radius: 0 0 6px 6px;
  background: var(--wood);
}

.counter > footer button { min-height: 42px; border: 0; background: #dcc9a0; color: var(--ink); font-size: 1rem; }
.counter > footer :is(.fluid, .brush) { background: var(--fluid); color: var(--blue-ink); }
.counter > footer button:hover { box-shadow: 0 0 0 2px var(--brass); }
.counter > footer :is(.brush.refused, [aria-disabled="true"]) { background: #ffffff1f; box-shadow: none; color: #dcc9a0; cursor: not-allowed; }
.counter > footer .refusal { order: -1; }

.wetness {
  position: absolute;
  top: -6px;
  left: 0;
  height: 6px;
  border-radius: 0 3px 3px 0;
  background: var(--fluid);
  box-shadow: 0 0 10px #fffa;
  transition: width 1s linear;
}

.countdown { margin-right: auto; font-variant-numeric: tabular-nums; line-height: 1.2; }
.countdown label { min-height: 0; color: inherit; font-size: 0.85rem; }
.hurry .countdown b { color: #ffab91; }

/* The footer covers the foot of the window, so whatever is scrolled to has to clear --footer-room.
   A footer of buttons is tallest when it holds a refusal. The blotter grows with its stakes. */
html { --footer-room: 11rem; --stakes-room: 0rem; --room-to-wrap: 1; }
html:has(.blotter) { --footer-room: calc((7rem + var(--stakes-room)) * var(--room-to-wrap)); }

/* Each promise at stake takes two lines. Up to five can stand while fluid is wet. */
html:has(.stakes) { --stakes-room: calc(0.5rem + var(--stakes) * 2rem); --stakes: 1; }
html:has(.stakes li:nth-child(2)) { --stakes: 2; }
html:has(.stakes li:nth-child(3)) { --stakes: 3; }
html:has(.stakes li:nth-child(4)) { --stakes: 4; }
html:has(.stakes li:nth-child(5)) { --stakes: 5; }

.counter > .floor * { scroll-margin-bottom: var(--footer-room); }

/* The blotter covers only the counter here. A promise isn't cut short, so it may take a third line. */
@media (min-width: 900px) {
  html { --room-to-wrap: 1.25; }
  .hearing * { scroll-margin-bottom: var(--footer-room); }
  .counter > .blotter:has(.stakes) { row-gap: 6px; padding-block: 6px; }
}

/* The book is below the counter here, and the clock has to stay in view while it's read. So the
   blotter covers the whole page, and each promise is cut to its two lines. */
@media (max-width: 899px) {
  .counter > .blotter { position: fixed; inset: auto 0 0; z-index: 1; border-radius: 0; }
  .office:has(.blotter) { padding-bottom: var(--footer-room); }
  html:has(.blotter) { scroll-padding-bottom: var(--footer-room); }
  .stakes li { display: -webkit-box; overflow: hidden; font-size: 0.8rem; -webkit-box-orient: vertical; -webkit-line-clamp: 2; }
}

@media (max-width: 600px) {
  .counter > footer { padding-inline: 10px; }
  .counter > footer button { flex: 1; }
  .counter > footer .refusal { font-size: 0.85rem; line-height: 1.25; }
  .countdown { display: flex; justify-content: space-between; width: 100%; }
}
