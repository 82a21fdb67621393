.differences { display: grid; gap: .3rem; margin: 0 }
.differences > div { display: grid; grid-template-columns: 7.5rem 1fr; gap: .75rem; align-items: baseline }
dt { margin: 0; font-size: .9rem; font-weight: 400; color: var(--muted-foreground) }
dd { margin: 0; font: 1.15rem/1.5 var(--font-heading); overflow-wrap: anywhere }
del { margin-inline-end: .3rem; color: var(--pen); text-decoration-thickness: 1px }
ins { padding: .05rem .3rem; border-radius: .25rem; background: color-mix(in srgb, var(--primary-text) 15%, transparent); text-decoration: none }
