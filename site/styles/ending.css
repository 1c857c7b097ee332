.diary { gap: 6px; padding-inline: 22px; }
.diary h2, .remembered h2 { margin: 0; font-size: 1.5rem; font-weight: 400; letter-spacing: 0; }
.diary p { margin: 0; }
.diary ol { margin: 4px 0 0; padding: 0; font-size: 0.9rem; line-height: 1.25; }
.diary ol li { display: grid; grid-template-columns: 5.6rem 1fr; margin: 0; padding: 4px 0; border-top: 1px solid #fff2; }
.diary h3 { margin: 6px 0 0; font-size: 1.1rem; font-weight: 400; }
.diary i { color: var(--brass); }

.remembered { display: grid; grid-column: 1 / -1; gap: 20px; padding: 24px 0 40px; }
.remembered h2 { font-size: 1.8rem; text-align: center; }
.remembered ul { display: flex; flex-wrap: wrap; justify-content: center; gap: 12px; margin: 0; padding: 0; list-style: none; }
.remembered li { flex: 0 1 20rem; margin: 0; padding: 8px 16px 14px; border-radius: 6px; background: var(--paper); color: var(--ink); }
.remembered li.fading { background: #dcdedb; }
.remembered header { display: grid; grid-template-columns: 62px 1fr; align-items: center; gap: 12px; border-bottom: 1px solid #0004; }
.remembered h3 { margin: 0; font-size: 1.1rem; }
.remembered h3 i { display: block; color: var(--red-ink); font-size: 0.95rem; font-weight: 400; }
.remembered li p { margin: 8px 0 0; font-size: 0.94rem; }
.remembered li b { margin-right: 2px; font-variant: small-caps; }
.remembered .once { color: #5f503e; }
.remembered .now { color: var(--blue-ink); }
