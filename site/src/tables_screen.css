ul { list-style: none; padding: 0; margin: 0 }
h3 { margin: 0 0 .5rem; font: .9rem var(--font-sans); color: var(--muted-foreground) }

.table { display: grid; gap: 1.25rem 3rem }
@media (min-width: 56rem) { .table { grid-template-columns: 26rem 1fr } }

.changes { display: grid; grid-template-columns: repeat(auto-fill, minmax(7.25rem, 1fr)); gap: .4rem }
.changes li {
  margin: 0;
  padding: .4rem .6rem;
  border: 1px solid var(--border);
  border-radius: var(--radius);
  background: var(--paper);
  font: 1.3rem var(--font-heading);
  white-space: nowrap;
}
.changes li.stays { border-style: dashed; background: none; color: var(--muted-foreground) }
.changes small { font: .85rem var(--font-sans); color: var(--muted-foreground) }

.words { columns: 15rem; column-gap: 1.5rem }
.words li { margin: 0; padding-bottom: .35rem; break-inside: avoid; overflow-wrap: anywhere }
.words p { margin: 0 }
.words b { font: 700 1.2rem var(--font-heading) }
.words small { display: block; color: var(--muted-foreground) }
