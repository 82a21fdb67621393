.article { font: 1.2rem/1.75 var(--font-heading) }
textarea.article { width: 100%; max-width: none; min-height: 18rem; padding: 1rem }
.proof {
  margin: 0;
  padding: 1.5rem;
  border: 1px solid var(--border);
  border-radius: var(--radius);
  background: var(--paper);
  white-space: pre-wrap;
  overflow-wrap: anywhere;
}

/* The underlines differ too, for those who can't tell the colors apart. */
mark { color: inherit; text-decoration: underline 2px; text-underline-offset: .25em }
.is-right { text-decoration-color: var(--primary-text) }
.is-doubtful { text-decoration: underline dotted 2px; background: color-mix(in srgb, orange 22%, transparent) }
.is-wrong { color: var(--pen); text-decoration: underline wavy 1px }

.doubt { display: grid; gap: .6rem; padding: .9rem 1rem }
.doubt p { margin: 0; font-size: 1.15rem }
.meaning > span { display: grid; flex: 1 1 9rem; justify-items: start }
.meaning button { height: auto; min-height: 2rem; white-space: normal }
