ul { list-style: none; padding: 0; margin: 0 }

.changes { display: flex; flex-wrap: wrap; gap: .5rem }
.changes li {
  padding: .4rem .85rem;
  border: 1px solid var(--border);
  border-radius: var(--radius);
  background: var(--paper);
  font: 1.35rem var(--font-heading);
}
.changes li.stays { border-style: dashed; background: none; color: var(--muted-foreground) }
.changes small { font: .9rem var(--font-sans); color: var(--muted-foreground) }

.words { display: grid; grid-template-columns: repeat(auto-fill, minmax(10.5rem, 1fr)); gap: .6rem 1.25rem }
.words li { position: relative; margin: 0; overflow-wrap: anywhere }
.words b { font: 700 1.2rem var(--font-heading) }
.words small { display: block; color: var(--muted-foreground) }
