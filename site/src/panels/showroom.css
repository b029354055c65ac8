.shelf { display: grid; grid-template-columns: repeat(auto-fill, minmax(5rem, 1fr)); gap: 0.375rem }
.portrait { width: 100%; height: 3.5rem; overflow: visible }
.offer { grid-template-rows: 1fr auto; gap: 0; place-items: stretch; overflow: hidden }

.offer button {
  display: grid;
  gap: 0.25rem;
  align-content: start;
  padding: 0.25rem 0.125rem;
  font-size: 0.75rem;
  line-height: 1.15;
  text-align: center;
  cursor: grab;
  user-select: none;
}

.offer select {
  height: 1.625rem;
  min-height: 0;
  padding-block: 0;
  border-width: 1px 0 0;
  border-color: var(--border);
  border-radius: 0;
  font-size: 0.8125rem;
}

.swatch { padding: 0.25rem; font-size: 0.75rem }
.handle-choice { grid-template-columns: 4rem 1fr auto; gap: 0.75rem; justify-items: start; padding: 0.625rem 0.75rem }
.handle-choice rect { fill: var(--paint) }
.handle-choice path { fill: none; stroke: var(--ink); stroke-width: 4; stroke-linejoin: round }
.handle-choice svg { width: 100%; height: auto }

.shelves { display: grid; gap: 0.875rem }

/* On a phone the catalog is one strip, so that it and the drawing are on the screen together. */
@media (width < 50rem) {
  .shelves { display: flex; padding-bottom: 0.5rem; overflow-x: auto }
  .shelves .part { flex: none }
  .shelves .shelf { display: flex }
  .offer { width: 5.5rem }
}
