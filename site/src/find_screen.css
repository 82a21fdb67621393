.sources { display: grid; grid-template-columns: repeat(auto-fill, minmax(min(22rem, 100%), 1fr)); gap: 1rem; list-style: none; padding: 0 }
.sources > li { display: flex; flex-direction: column; gap: .9rem; margin: 0; overflow-wrap: anywhere }
.sources p, .sources hgroup { margin: 0 }
.route :global(.welsh) { font-size: 1.5rem; vertical-align: middle }
.sources .verdict { display: flex; gap: .5rem; align-items: center; margin-top: auto; padding-top: .75rem; border-top: 1px solid var(--border) }
