.glass { overflow-x: auto; scrollbar-color: var(--brass) var(--wood); }

.sill { display: flex; flex-wrap: wrap; justify-content: space-between; gap: 0 12px; font-size: 0.88rem; }
.sill label { display: flex; align-items: center; gap: 8px; min-height: 30px; color: var(--paper); font-size: inherit; font-weight: 400; white-space: nowrap; }
.sill input { margin-block: 0; }
.years b { font-variant-numeric: tabular-nums; }
.years input { width: 140px; appearance: none; background: linear-gradient(#dcbb7299 0 0) center / 100% 3px no-repeat; }
.years input::-webkit-slider-runnable-track { height: 16px; background: none; }
.years input::-webkit-slider-thumb { appearance: none; width: 16px; height: 16px; margin: 0; border: 0; border-radius: 50%; background: var(--brass); }
.years input::-moz-range-thumb { border: 0; background: var(--brass); }

@media (min-width: 1100px) {
  .sill { position: absolute; inset: 6px 6px auto; }
  .sill label { padding: 0 12px; border-radius: 15px; background: #1f2f2bcc; }
}

.arrows { display: none; position: absolute; top: 6px; left: 50%; translate: -50%; margin: 0; padding: 5px 12px; border-radius: 15px; background: #1f2f2bcc; font-size: 0.88rem; white-space: nowrap; }
.glass:has(:focus-visible) + .arrows { display: block; }

.street {
  --tallest: 21.2rem;
  display: block;
  width: 100%;
  min-width: 960px;
  height: max(216px, clamp(19vw, 36dvh, 22vw));
  max-height: var(--tallest);
  fill: none;
  stroke: #3a2f2a;
  stroke-width: 1.5;
  stroke-linecap: round;
  stroke-linejoin: round;
}

/* On a desktop the stakes need room under the plea, so in a short window the street gives up sky. */
@media (min-width: 900px) {
  .office:has(.stakes) .street {
    --shortest: max(12rem, 16vw);
    --rest-of-the-office: 32rem;
    max-height: min(max(var(--shortest), 100dvh - var(--rest-of-the-office)), var(--tallest));
  }
}

.street:focus-visible, .street :focus-visible { outline: 3px solid var(--blue-ink); outline-offset: -3px; }
:is(.street, .street *):focus:not(:focus-visible) { outline: none; }

.street text {
  font: bold 12px var(--serif);
  letter-spacing: 0.5px;
  stroke: none;
  text-anchor: middle;
}

.street text.large { font-size: 25px; letter-spacing: 2px; }

.smoke circle { opacity: 0; }
.whiteout { stroke: var(--fluid); stroke-width: 30; stroke-dasharray: 1; filter: drop-shadow(0 2px 2px #0005); }

@media (prefers-reduced-motion: no-preference) {
  .smoke circle { animation: smoke 6s linear infinite; }
  .smoke circle:nth-child(2) { animation-delay: -2s; }
  .smoke circle:nth-child(3) { animation-delay: -4s; }
  .clouds { animation: drift 50s ease-in-out infinite alternate; }
  .ripples { animation: ripple 14s linear infinite; }
  .strolling { animation: stroll ease-in-out infinite alternate; }
  .leg { transform-origin: 0 -11px; animation: stride 0.7s ease-in-out infinite alternate; }
  .leg + .leg { animation-direction: alternate-reverse; }
  .whiteout { animation: white-out 0.9s linear; }
  .redrawn { animation: redraw 2.2s; }
  .bobbing { animation: bob 2.4s ease-in-out infinite alternate; }
}

@keyframes smoke {
  from { opacity: 0.8; transform: scale(0.6); }
  to { opacity: 0; transform: translate(26px, -40px) scale(2.2); }
}
@keyframes drift { to { transform: translateX(70px); } }
@keyframes ripple { to { stroke-dashoffset: 140; } }
@keyframes bob { to { transform: translateY(3px); } }
@keyframes stroll { to { transform: translateX(56px); } }
@keyframes stride {
  from { transform: rotate(-12deg); }
  to { transform: rotate(12deg); }
}
@keyframes white-out { from { stroke-dashoffset: 1; } }

/* A building is inked on the fluid in outline, and then coloured in. */
@keyframes redraw {
  0%, 30% { opacity: 0; fill-opacity: 0; }
  60% { opacity: 1; fill-opacity: 0; }
}
