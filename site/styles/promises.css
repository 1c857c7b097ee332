.promises { margin: 0; padding: 0 12px; border-radius: 4px; background: #fbf6e8; color: var(--ink); font-size: 0.94rem; line-height: 1.22; list-style: none; }
.promises li { display: grid; grid-template-columns: 44px 1fr auto; align-items: center; gap: 10px; margin: 0; padding: 6px 0; }
.promises li + li { border-top: 1px solid #0002; }
.promises small { color: var(--faded-ink); }

.standing { padding: 1px 7px; border: 2px solid; border-radius: 3px; font: 700 0.85rem var(--typewriter); rotate: -3deg; }
.is-kept { color: var(--green-ink); }
.is-owed { color: var(--blue-ink); }
.is-broken { color: var(--red-ink); }

.stakes { order: -1; width: 100%; margin: 0; padding: 4px 10px; border-radius: 4px; background: #fbf6e8; color: var(--ink); font-size: 0.88rem; line-height: 1.25; list-style: none; }
.stakes li { margin: 0; }

.your-word { width: 36rem; max-width: 94vw; background: #fbf6e8; color: var(--ink); }
.your-word h2 { font-style: italic; font-weight: 400; letter-spacing: 0; }
.your-word .promises { margin-bottom: 12px; padding: 0; }

.reminders { margin: 0; padding: 4px 10px; border-left: 4px solid var(--brass); border-radius: 4px; background: #14201d; color: var(--paper); font-size: 0.94rem; line-height: 1.22; list-style: none; }
.reminders li { margin: 0; }
.reminders li + li { margin-top: 4px; }
.reminders p { margin: 0; color: var(--brass); font-style: italic; font-weight: 700; }

@media (min-width: 900px) {
  .stakes { font-size: 0.82rem; }
}

/* A reminder has to share a phone's screen with the street, the first memory and the stakes. */
@media (max-width: 600px) {
  .reminders { margin-inline: -10px; padding: 3px 4px; border-left-width: 2px; border-radius: 0; font-size: 0.88rem; }
  .reminders li + li { margin-top: 2px; }
  .office:has(.stakes li + li) .reminders { font-size: 0.8rem; }
  .office:has(.stakes li + li) .reminders p { font-weight: 400; }
}
