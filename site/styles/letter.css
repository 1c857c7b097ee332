.letter { display: grid; grid-template-columns: 92px 1fr; align-items: center; gap: 20px; padding: 14px 20px; background: #fbf6e8; color: var(--ink); }
.letter h2 { margin: 0; font-size: 1.25rem; font-style: italic; font-weight: 400; letter-spacing: 0; }
.letter p { margin: 7px 0 0; }
.letter svg { width: 100%; height: auto; }
.letter .signature { color: var(--blue-ink); font-style: italic; text-align: right; }

.floor .letter { padding-block: 10px; box-shadow: 0 3px 10px #0006; font-size: 0.94rem; line-height: 1.25; rotate: -0.6deg; }

dialog:has(.letter) { width: 42rem; max-width: 94vw; background: #fbf6e8; }
dialog .letter { padding: 0; }

@media (max-width: 600px) {
  .letter { display: block; font-size: 0.94rem; line-height: 1.25; }
  .letter svg { float: right; width: 60px; margin-left: 10px; }
}
