.counter {
  display: flex;
  flex-direction: column;
  min-height: 0;
  border-radius: 6px;
  outline: none;
  background: radial-gradient(ellipse at 18% 35%, #48635a, #2b403a 70%);
}

.counter > footer {
  position: sticky;
  bottom: 0;
  display: flex;
  flex-wrap: wrap;
  align-items: center;
  justify-content: flex-end;
  gap: 8px 10px;
  margin-top: auto;
  padding: 10px 16px;
  border-top: 6px solid #6d4a33;
  border-radius: 0 0 6px 6px;
  background: var(--wood);
}

.counter > footer button { min-height: 42px; border: 0; background: #dcc9a0; color: var(--ink); font-size: 1rem; }
.counter > footer :is(.fluid, .brush) { background: var(--fluid); color: var(--blue-ink); }
.counter > footer button:hover { box-shadow: 0 0 0 2px var(--brass); }

.wetness {
  position: absolute;
  top: -6px;
  left: 0;
  height: 6px;
  border-radius: 0 3px 3px 0;
  background: var(--fluid);
  box-shadow: 0 0 10px #fffa;
  transition: width 1s linear;
}

.countdown { margin-right: auto; font-variant-numeric: tabular-nums; line-height: 1.2; }
.countdown label { min-height: 0; color: inherit; font-size: 0.85rem; }
.hurry .countdown b { color: #ffab91; }
