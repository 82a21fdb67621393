.asking { display: grid; grid-template-columns: 2fr 1fr; gap: 1rem }

.answer {
  display: grid;
  gap: .6rem;
  place-content: center;
  justify-items: center;
  min-height: 14.5rem;
  padding: 1.5rem;
  border: 1px solid var(--border);
  border-radius: calc(var(--radius) * 1.5);
  background: var(--paper);
  text-align: center;
}
.answer p { margin: 0 }
.answer .note { border: 0; padding: 0; font-style: italic }
.headline { font-size: clamp(1.8rem, 6vw, 3.4rem); line-height: 1.15; overflow-wrap: anywhere }

.word-groups { display: flex; flex-wrap: wrap; gap: 1rem 2.5rem }
.word-groups .row { --gap: .4rem; margin-top: .3rem }
.word { display: grid; gap: 0; justify-items: center; min-width: 3.6rem; height: auto; padding: .3rem .7rem; line-height: 1.2 }
.word b { font: 700 1.15rem var(--font-heading) }
.word small { font-size: .75rem; font-weight: 400; color: var(--muted-foreground) }
.word[aria-pressed=true] { background: var(--primary); color: var(--primary-foreground) }
.word[aria-pressed=true] small { color: inherit }
