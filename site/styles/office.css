html, body { background: var(--wall); }

.office {
  display: flex;
  flex-direction: column;
  max-width: 97rem;
  min-height: 100dvh;
  margin: auto;
  padding: 0 16px 16px;
  background: none;
  color: var(--paper);
  line-height: 1.35;
}

.office > main {
  display: grid;
  flex: 1;
  grid-template-columns: minmax(0, 1fr);
  align-content: start;
  gap: 12px;
}

.masthead { display: flex; flex-wrap: wrap; align-items: center; gap: 4px 24px; padding: 8px 0; }
.masthead h1 { margin: 0 auto 0 0; font-size: 1.4rem; font-weight: 400; letter-spacing: 0; }
.masthead button { color: var(--paper); font-size: 0.95rem; text-decoration: underline; }
.masthead .today { margin: 0; color: var(--brass); font-size: 0.95rem; }

.refusal, .warnings { background: #f8d9cd; color: #7c241a; }

.refusal { width: 100%; margin: 0; padding: 6px 10px; border-radius: 4px; }
.office > .unread { margin-bottom: 12px; }

.warnings { position: sticky; top: 0; z-index: 1; border-radius: 0 0 4px 4px; }
.warnings [role] { display: flex; align-items: center; justify-content: center; gap: 8px; padding: 2px 6px; font-size: 0.88rem; line-height: 1.2; }
.warnings button { flex: none; height: auto; min-height: 28px; padding: 0; border: 0; background: none; color: inherit; font-size: inherit; text-decoration: underline; }

/* What's scrolled to has to clear the warning, but showing the warning itself mustn't move the page. */
html:has(.warnings [role]) { scroll-padding-top: 2.5rem; }
.warnings * { scroll-margin-top: -2.5rem; }

.window { position: relative; overflow: hidden; border: 6px solid var(--wood); border-radius: 6px; background: var(--wood); }

@media (min-width: 900px) {
  .office > main { grid-template-columns: minmax(0, 1fr) minmax(0, 1fr); grid-template-rows: auto 1fr; }
  .window { grid-column: 1 / -1; }

  /* The book is as tall as the counter beside it, however many entries it shows. */
  .office .ledger { height: auto; min-height: 22rem; contain: size; }
}

@media (max-width: 600px) {
  .office { padding: 0 8px 8px; }
  .masthead { justify-content: space-between; column-gap: 12px; }
  .masthead h1 { width: 100%; }

  /* To leave room for reminders under several stakes, the window's controls go above the street,
     where they scroll away first. */
  .office:has(.stakes li + li):has(.stakes .is-broken) .window { display: flex; flex-direction: column-reverse; }
}
