.masthead {
  display: flex;
  gap: 0.625rem;
  align-items: center;
  height: 3.5rem;
  padding: 0 1rem;
  border-bottom: 1px solid var(--border);
  background: white;
}

h1 { margin: 0; font-size: clamp(0.8125rem, 2.6vw, 1.3125rem); line-height: 1.1 }
.row { --gap: 0.25rem; flex: none; flex-wrap: nowrap; margin-inline-start: auto }
.logo { flex: none; width: 2rem; height: 2rem; fill: var(--primary) }
.logo path { fill: #ffffff26; stroke: var(--filler); stroke-width: 2; stroke-linejoin: round }

@media (width < 30rem) { .logo { display: none } }
@media print { .masthead { display: none } }
