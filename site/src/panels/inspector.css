.inspector { gap: 0.625rem; padding-bottom: 1rem; border-bottom: 1px solid var(--border) }
.widths { display: grid; grid-template-columns: repeat(5, 1fr); gap: 0.25rem }
.widths button { padding: 0.25rem }
.moves { display: grid; grid-template-columns: minmax(0, 1fr) repeat(3, auto); gap: 0.25rem; align-items: end }
