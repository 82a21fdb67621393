.proposal { display: grid; gap: .8rem }
.proposal > * { margin: 0; min-width: 0 }
h3 { margin: 0; font: 700 1.35rem var(--font-heading); overflow-wrap: anywhere }
.new-forms, .namesakes { display: grid; grid-template-columns: 7.5rem 1fr; gap: .75rem; align-items: baseline }
.new-forms .row, .namesakes .row { --gap: .2rem 1.25rem; overflow-wrap: anywhere }
.outcome { overflow-wrap: anywhere }
