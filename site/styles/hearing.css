.hearing { display: flex; flex: 1; flex-direction: column; min-height: 0; }
.hearing .floor { margin: 0; padding-block: 8px; }
.hearing .speaker { --portrait: 8rem; }

.queue { flex: none; flex-wrap: wrap; gap: 2px; margin: 0; padding: 4px 10px 0; border: 0; border-radius: 6px 6px 0 0; background: #0003; box-shadow: none; }
.queue [role="tab"] { flex: none; height: auto; margin: 0; padding: 0 6px 2px; border: 0; border-radius: 6px 6px 0 0; color: var(--paper); }
.queue [role="tab"]:hover { background: #fff1; }
.queue [role="tab"][aria-selected="true"] { background: #ffffff24; box-shadow: inset 0 -2px var(--brass); }
.queue [role="tab"]::after { content: none; }

.waiting { position: relative; display: grid; justify-items: center; min-width: 44px; font-size: 0.78rem; line-height: 1.3; }
.waiting .portrait { width: 2.6rem; stroke-width: 2.5; }
.waiting .side { position: absolute; bottom: 1rem; padding: 0 5px; border-radius: 6px; font-size: 0.68rem; font-weight: 700; line-height: 1.15; }
.waiting .has-word { position: absolute; top: 2px; right: -6px; display: flex; padding: 2px; border-radius: 50%; background: var(--brass); color: var(--ink); }
.wants-wet_fluid { background: var(--fluid); color: var(--blue-ink); }
.wants-old_ink { background: var(--red-ink); color: #fff; }

.hearing .speech { padding: 10px; }
.two-lives { display: grid; grid-template-columns: 1fr 1fr; gap: 8px; min-height: 11.8rem; }
.life { padding: 7px 10px; border-radius: 6px; font-size: 0.94rem; line-height: 1.22; }
.memory + .memory { margin-top: 6px; }
.in-old_ink { background: #e8d9b5; }
.in-wet_fluid { background: var(--fluid); box-shadow: 0 1px 3px #0003; color: var(--blue-ink); }

.citation { display: block; min-height: 0; line-height: inherit; text-align: left; text-decoration: underline dotted #8888; text-underline-offset: 3px; }
.citation:hover { text-decoration: underline; }

.prospect { display: flex; flex-wrap: wrap; align-items: center; justify-content: space-between; gap: 2px 6px; color: var(--red-ink); }
.prospect.mendable { color: var(--green-ink); }
.prospect .mark { font-size: 0.82rem; font-style: italic; font-weight: 700; }
.prospect .word { height: auto; min-height: 28px; padding: 0 8px; border: 1px solid; background: none; color: inherit; font-size: 0.82rem; }
.prospect .offer { border-color: var(--green-ink); background: var(--green-ink); color: #fff; }
.memory .answer { margin-top: 4px; padding-left: 8px; border-left: 3px solid var(--brass); color: var(--ink); font-style: italic; }

.last-word { display: flex; align-items: center; justify-content: space-between; gap: 10px; min-height: 2.4rem; padding-left: 6px; }
.last-word .said { font-size: 1rem; font-weight: 700; line-height: 1.2; }
.last-word button { flex: none; background: #35504a; color: var(--paper); }

/* On a desktop the plea is set tighter, to fit above the stakes. */
@media (min-width: 900px) {
  .office:has(.stakes) .floor { gap: 4px; padding-block: 4px; }
  .office:has(.stakes) .speech { gap: 4px; padding: 6px; }
  .office:has(.stakes) .two-lives { min-height: 9rem; }
}

/* The street, the queue and the first memory have to share one small screen. */
@media (max-width: 600px) {
  .queue { flex-wrap: nowrap; overflow-x: auto; gap: 0; padding-inline: 4px; scrollbar-color: var(--brass) #0000; scrollbar-width: thin; }
  .queue [role="tab"] { padding-inline: 4px; }
  .hearing .floor { padding-top: 4px; }
  .hearing .floor:has(.reminders) { gap: 0; padding-top: 0; }
  .hearing .speaker figure { grid-template-columns: 44px 1fr; gap: 8px; padding: 0 6px 0 12px; }
  .hearing figcaption { display: flex; align-items: center; gap: 8px; text-align: left; }
  .hearing figcaption h2 { flex: none; padding-inline: 8px; }
  .hearing figcaption p { margin: 0; }
  .hearing .speech { padding: 6px; }
  .two-lives { gap: 6px; min-height: 9.2rem; }
  .life { padding-inline: 8px; }
}
