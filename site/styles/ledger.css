.ledger {
  --margin: 4.4rem;
  display: flex;
  flex-direction: column;
  overflow: hidden;
  height: 75dvh;
  border-left: 10px solid #6e2a24;
  border-radius: 6px;
  background: linear-gradient(90deg, #0002, #0000 18px), var(--paper);
  color: var(--ink);
}

.ledger > header {
  display: flex;
  flex-wrap: wrap;
  align-items: center;
  gap: 0 16px;
  padding: 4px 14px;
  border-bottom: 3px double #9c332788;
}

.ledger h2 { margin: 0 auto 0 0; font-size: 1.15rem; font-variant: small-caps; letter-spacing: 0.04em; }
.ledger [role="tablist"] { margin: 0; border: 0; box-shadow: none; }
.ledger [role="tab"][aria-selected="false"] { color: var(--faded-ink); }
.ledger select { width: auto; min-height: 30px; height: 30px; padding-block: 0; background-color: #fff6; }
.ledger [role="tabpanel"] { flex: 1; min-height: 0; margin: 0; padding: 0; }
.ledger .pages { height: 100%; overflow-y: auto; scrollbar-color: #b5a37f #0000; }
.ledger :is(ol, ul) { margin: 0; padding: 0; list-style: none; }
.ledger .nothing { padding: 2rem; color: var(--faded-ink); font-style: italic; text-align: center; }

.entry {
  margin: 0;
  border-bottom: 1px solid #21407a26;
  background: linear-gradient(#9c332766 0 0) var(--margin) 0 / 1px 100% no-repeat;
}

.entry:has(.details), .entry:hover { background-color: #a8874622; }

.entry > button {
  display: grid;
  grid-template-columns: var(--margin) 1fr auto;
  align-items: center;
  gap: 12px;
  width: 100%;
  padding: 7px 12px 7px 0;
  outline-offset: -2px;
  text-align: left;
}

.entry .date { padding-right: 10px; color: var(--faded-ink); font-size: 0.75rem; line-height: 1.15; text-align: right; }
.entry .date b { display: block; color: var(--red-ink); font-size: 1rem; }

.entry .tag { display: flex; align-items: center; gap: 4px; color: var(--faded-ink); font-size: 0.85rem; }
.mark-correctable .tag { padding: 2px 8px; border: 1px solid; border-radius: 1em; color: var(--blue-ink); }

/* A dab of fluid, with the correction typed on top. */
:is(.mark-dry_patch, .mark-wet_patch) .words {
  padding: 2px 8px;
  border-radius: 9px 14px 7px 12px / 12px 7px 14px 8px;
  background: #faf7ee;
  box-shadow: 0 1px 1px #0003;
  box-decoration-break: clone;
  -webkit-box-decoration-break: clone;
  color: var(--blue-ink);
  font: 600 0.9rem / 1.45 var(--typewriter);
}

.mark-wet_patch .words {
  background: linear-gradient(var(--fluid) 60%, #e6edf5) 0 0 / 100% 100% no-repeat;
  box-shadow: 0 2px 4px #0004;
}

.mark-rewritten .words { color: var(--blue-ink); }
.entry .words.blank { color: var(--faded-ink); font-style: italic; }
.entry del { display: block; margin-bottom: 2px; color: var(--faded-ink); font-size: 0.85rem; text-decoration-color: #9c332799; }

@media (prefers-reduced-motion: no-preference) {
  .mark-wet_patch .words { animation: brush-on 1.6s ease-out; }
  .mark-rewritten .words { animation: soak-in 1.4s 1s backwards; }
}

@keyframes brush-on {
  0% { background-size: 0 100%; }
  0%, 50% { box-shadow: none; color: #0000; }
  50% { background-size: 100% 100%; }
}
@keyframes soak-in { from { opacity: 0; } }

.details { display: grid; gap: 6px; padding: 2px 14px 12px calc(var(--margin) + 12px); font-size: 0.95rem; }
.details h3 { margin: 0; color: var(--faded-ink); font-size: 0.72rem; letter-spacing: 0.1em; text-transform: uppercase; }
.details p { margin: 0; }
.details .aside { color: var(--faded-ink); font-size: 0.88rem; font-style: italic; }

.reasons button { display: block; padding: 2px 0; text-align: left; }
.reasons span { color: var(--blue-ink); text-decoration: underline #21407a55; text-underline-offset: 3px; }

.details .brush {
  justify-content: flex-start;
  height: auto;
  padding: 7px 10px;
  border: 1px dashed var(--blue-ink);
  background: #fff8;
  color: var(--blue-ink);
  font-size: inherit;
  line-height: 1.3;
  text-align: left;
  white-space: normal;
}

.details .brush:hover { border-style: solid; background: var(--fluid); }
.details .brush.refused { border: 1px dotted; background: none; color: var(--faded-ink); cursor: not-allowed; }

@media (max-width: 600px), (900px <= width < 1200px) {
  .ledger [role="tablist"] { order: 1; width: 100%; }
}
