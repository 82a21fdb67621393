.proposal { display: grid; gap: .8rem; max-width: 50rem }
.proposal > * { margin: 0; min-width: 0 }
h3 { margin: 0; font: 700 1.35rem var(--font-heading); overflow-wrap: anywhere }
.byline { flex-wrap: nowrap }
.new-forms { --gap: .2rem .75rem; align-items: baseline }
.new-forms small { width: 7.5rem }
.outcome { overflow-wrap: anywhere }
