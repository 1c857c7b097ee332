.counter {
  display: flex;
  flex-direction: column;
  border-radius: 6px;
  outline: none;
  background: radial-gradient(ellipse at 18% 35%, #48635a, #2b403a 70%);
}

.floor {
  display: grid;
  flex: 1;
  align-content: safe center;
  gap: 10px;
  padding: 12px 16px;
}

.narration { max-width: 30em; margin: 0 auto; font-size: 1.15rem; font-style: italic; text-align: center; }

.portrait {
  display: block;
  width: 100%;
  height: auto;
  fill: none;
  stroke: #2a211c;
  stroke-width: 1.5;
  stroke-linecap: round;
  stroke-linejoin: round;
}

.fading .portrait { opacity: 0.72; filter: grayscale(0.9) contrast(0.8) brightness(1.25); }

.speaker { display: grid; grid-template-columns: var(--portrait, 9.4rem) minmax(0, 1fr); align-items: start; gap: 18px; }
.speaker figure { margin: 0; text-align: center; }
.speaker figcaption { margin: 0; color: inherit; }
.speaker figcaption p { margin: 4px 0 0; font-size: 0.88rem; font-style: italic; line-height: 1.2; }
.speaker h2 { margin: 0; padding: 3px 0; border-radius: 2px; background: var(--brass); color: var(--ink); font-size: 0.95rem; }

.speech { position: relative; display: grid; align-self: center; gap: 8px; padding: 12px 16px; border-radius: 12px; background: #f7efdb; color: var(--ink); }
.speech::before { content: ""; position: absolute; top: min(50% - 10px, 86px); right: 100%; border: 10px solid #0000; border-right-color: #f7efdb; }
.speech p { margin: 0; }
.speech h3 { margin: 0 0 2px; color: var(--faded-ink); font-size: 0.7rem; letter-spacing: 0.08em; text-transform: uppercase; }
.said { font-size: 1.1rem; }

.slip { padding: 7px 12px; border: 1px dashed #a8926a; background: #fffdf6; }
.slip p { color: var(--blue-ink); font: 600 0.9rem / 1.3 var(--typewriter); }
.slip button { font-size: 0.88rem; text-decoration: underline; }

.hint { margin: 0; padding: 0; border: 0; color: var(--faded-ink); font-size: 0.92rem; }
.hint summary { min-height: 0; margin: 0; padding: 0; font-weight: 400; }
.hint p { color: var(--ink); font-style: italic; }

@media (prefers-reduced-motion: no-preference) {
  .speaker .portrait { animation: step-up 0.5s ease-out; }
  .speech { animation: soak-in 0.5s; }
  .speaker .eyes { transform-origin: 60px 62px; animation: blink 5s infinite; }
}

@keyframes step-up { from { opacity: 0; transform: translateX(-24px); } }
@keyframes blink {
  0%, 95%, 100% { transform: none; }
  97% { transform: scaleY(0.1); }
}

@media (max-width: 600px) {
  .floor { padding-inline: 10px; }
  .speaker { grid-template-columns: minmax(0, 1fr); gap: 0; }
  .speaker figure { display: grid; grid-template-columns: 84px 1fr; align-items: center; gap: 12px; padding: 0 12px; }
  .speech::before { content: none; }
}
