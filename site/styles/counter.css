.counter {
  display: flex;
  flex-direction: column;
  border-radius: 6px;
  outline: none;
  background: radial-gradient(ellipse at 18% 35%, #48635a, #2b403a 70%);
}

.counter > footer {
  position: sticky;
  bottom: 0;
  display: flex;
  flex-wrap: wrap;
  align-items: center;
  justify-content: flex-end;
  gap: 8px 10px;
  margin-top: auto;
  padding: 10px 16px;
  border-top: 6px solid #6d4a33;
  border-radius: 0 0 6px 6px;
  background: var(--wood);
}

.counter > footer button { min-height: 42px; border: 0; background: #dcc9a0; color: var(--ink); font-size: 1rem; }
.counter > footer :is(.fluid, .brush) { background: var(--fluid); color: var(--blue-ink); }
.counter > footer button:hover { box-shadow: 0 0 0 2px var(--brass); }
.counter > footer :is(.brush.refused, [aria-disabled="true"]) { background: #ffffff1f; box-shadow: none; color: #dcc9a0; cursor: not-allowed; }
.counter > footer .refusal { order: -1; }

.wetness {
  position: absolute;
  top: -6px;
  left: 0;
  height: 6px;
  border-radius: 0 3px 3px 0;
  background: var(--fluid);
  box-shadow: 0 0 10px #fffa;
  transition: width 1s linear;
}

.countdown { margin-right: auto; font-variant-numeric: tabular-nums; line-height: 1.2; }
.countdown label { min-height: 0; color: inherit; font-size: 0.85rem; }
.hurry .countdown b { color: #ffab91; }

.floor {
  display: grid;
  flex: 1;
  align-content: safe center;
  gap: 10px;
  padding: 12px 16px;
}

/* Whatever has the focus has to clear the footer, even when that holds a refusal. */
.counter > .floor * { scroll-margin-bottom: 11rem; }

.narration { max-width: 30em; margin: 0 auto; font-size: 1.15rem; font-style: italic; text-align: center; }

.portrait {
  display: block;
  width: 100%;
  height: auto;
  fill: none;
  stroke: #2a211c;
  stroke-width: 1.5;
  stroke-linecap: round;
  stroke-linejoin: round;
}

.fading .portrait { opacity: 0.72; filter: grayscale(0.9) contrast(0.8) brightness(1.25); }

.speaker { display: grid; grid-template-columns: var(--portrait, 9.4rem) minmax(0, 1fr); align-items: start; gap: 18px; }
.speaker figure { margin: 0; text-align: center; }
.speaker figcaption { margin: 0; color: inherit; }
.speaker figcaption p { margin: 4px 0 0; font-size: 0.88rem; font-style: italic; line-height: 1.2; }
.speaker h2 { margin: 0; padding: 3px 0; border-radius: 2px; background: var(--brass); color: var(--ink); font-size: 0.95rem; }

.speech { position: relative; display: grid; align-self: center; gap: 8px; padding: 12px 16px; border-radius: 12px; background: #f7efdb; color: var(--ink); }
.speech::before { content: ""; position: absolute; top: min(50% - 10px, 86px); right: 100%; border: 10px solid #0000; border-right-color: #f7efdb; }
.speech p { margin: 0; }
.speech h3 { margin: 0 0 2px; color: var(--faded-ink); font-size: 0.7rem; letter-spacing: 0.08em; text-transform: uppercase; }
.said { font-size: 1.1rem; }

.slip { padding: 7px 12px; border: 1px dashed #a8926a; background: #fffdf6; }
.slip p { color: var(--blue-ink); font: 600 0.9rem / 1.3 var(--typewriter); }
.slip button { font-size: 0.88rem; text-decoration: underline; }

.hint { margin: 0; padding: 0; border: 0; color: var(--faded-ink); font-size: 0.92rem; }
.hint summary { min-height: 0; margin: 0; padding: 0; font-weight: 400; }
.hint p { color: var(--ink); font-style: italic; }

@media (prefers-reduced-motion: no-preference) {
  .speaker .portrait { animation: step-up 0.5s ease-out; }
  .speech { animation: soak-in 0.5s; }
  .speaker .eyes { transform-origin: 60px 62px; animation: blink 5s infinite; }
}

@keyframes step-up { from { opacity: 0; transform: translateX(-24px); } }
@keyframes blink {
  0%, 95%, 100% { transform: none; }
  97% { transform: scaleY(0.1); }
}

/* The blotter's height, with two lines for each promise at stake. Up to five can stand while fluid is wet. */
html:has(.blotter) { --blotter: 7rem; }
html:has(.stakes li:nth-child(1)) { --blotter: 9.5rem; }
html:has(.stakes li:nth-child(2)) { --blotter: 11.5rem; }
html:has(.stakes li:nth-child(3)) { --blotter: 13.5rem; }
html:has(.stakes li:nth-child(4)) { --blotter: 15.5rem; }
html:has(.stakes li:nth-child(5)) { --blotter: 17.5rem; }

/* The book is below the counter here, and the clock has to stay in view while it's read. */
@media (max-width: 899px) {
  .counter > .blotter { position: fixed; inset: auto 0 0; z-index: 1; border-radius: 0; }
  .office:has(.blotter) { padding-bottom: var(--blotter); }
  html:has(.blotter) { scroll-padding-bottom: var(--blotter); }
  .blotter .stakes li { display: -webkit-box; overflow: hidden; font-size: 0.8rem; -webkit-box-orient: vertical; -webkit-line-clamp: 2; }
}

@media (max-width: 600px) {
  .floor, .counter > footer { padding-inline: 10px; }
  .counter > footer button { flex: 1; }
  .counter > footer .refusal { font-size: 0.85rem; line-height: 1.25; }
  .countdown { display: flex; justify-content: space-between; width: 100%; }
  .speaker { grid-template-columns: minmax(0, 1fr); gap: 0; }
  .speaker figure { display: grid; grid-template-columns: 84px 1fr; align-items: center; gap: 12px; padding: 0 12px; }
  .speech::before { content: none; }
}
