.street {
  display: block;
  width: 100%;
  fill: none;
  stroke: #3a2f2a;
  stroke-width: 1.5;
  stroke-linecap: round;
  stroke-linejoin: round;
}

.street text {
  font: bold 12px var(--serif);
  letter-spacing: 0.5px;
  stroke: none;
  text-anchor: middle;
}

.street text.large { font-size: 25px; letter-spacing: 2px; }

.smoke circle { opacity: 0; }

@media (prefers-reduced-motion: no-preference) {
  .smoke circle { animation: smoke 6s linear infinite; }
  .smoke circle:nth-child(2) { animation-delay: -2s; }
  .smoke circle:nth-child(3) { animation-delay: -4s; }
  .clouds { animation: drift 50s ease-in-out infinite alternate; }
  .ripples { animation: ripple 14s linear infinite; }
  .bobbing { animation: bob 2.4s ease-in-out infinite alternate; }
}

@keyframes smoke {
  from { opacity: 0.8; transform: scale(0.6); }
  to { opacity: 0; transform: translate(26px, -40px) scale(2.2); }
}
@keyframes drift { to { transform: translateX(70px); } }
@keyframes ripple { to { stroke-dashoffset: 140; } }
@keyframes bob { to { transform: translateY(3px); } }
