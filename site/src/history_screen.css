.events { list-style: none; padding: 0 }
.events li { display: grid; gap: .4rem; margin: 0; padding-block: .7rem }
.events li + li { border-top: 1px solid var(--border) }
.events p { margin: 0; overflow-wrap: anywhere }
