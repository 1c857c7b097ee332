@import "stet/look";
@import "./styles/office.css";
@import "./styles/street.css";
@import "./styles/ledger.css";
@import "./styles/counter.css";
@import "./styles/footer.css";
@import "./styles/hearing.css";
@import "./styles/promises.css";
@import "./styles/ending.css";
@import "./styles/letter.css";

@palette { color: #2b4a7c; gray: warm }

:root {
  color-scheme: light;
  --serif: "Iowan Old Style", "Palatino Linotype", Palatino, Georgia, "Liberation Serif", serif;
  --typewriter: "American Typewriter", "Courier New", "Liberation Mono", monospace;
  --font-sans: var(--serif);
  --font-heading: var(--serif);
  --font-size: 1.0625rem;
  --radius: 4px;

  --wall: #1f2f2b;
  --wood: #4a3122;
  --brass: #dcbb72;
  --paper: #efe3c6;
  --ink: #33291f;
  --faded-ink: #6b5b47;
  --red-ink: #9c3327;
  --blue-ink: #21407a;
  --green-ink: #235c35;
  --fluid: #fffffe;
}

@media (min-width: 1700px) and (min-height: 900px) {
  :root { font-size: 122%; }
}
