.shapes { display: grid; grid-template-columns: repeat(5, 1fr); gap: 0.25rem }
.shapes button { padding: 0.5rem 0 0.25rem; font-size: 0.6875rem; white-space: nowrap }
.shapes svg { width: 1.75rem; height: auto; fill: var(--pencil) }
.shapes [aria-pressed="true"] svg { fill: var(--primary) }
.pair { display: grid; grid-template-columns: repeat(2, minmax(0, 1fr)); gap: 0.5rem; align-items: start }
.fixture { padding: 0.25rem 0.625rem 0.625rem; border-radius: var(--radius); background: #f4f0e7 }
.additions { --gap: 0.25rem }
h4 { margin: 0; font: inherit; font-weight: 700 }
