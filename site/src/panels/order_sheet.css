.order-sheet { box-sizing: border-box; background: white }
.order-sheet > * { margin: 0 0 1.75rem }
h2 { margin: 0; font: 700 2rem var(--font-heading) }
h3 { margin: 0 0 0.5rem; font: 700 1.25rem var(--font-heading); break-after: avoid }
hgroup p, section > p { margin: 0 }
.total { margin-inline-start: 0.375rem; color: var(--muted-foreground); font: 1rem var(--font-sans) }
.unresolved { padding: 0.75rem 1rem; border-left: 4px solid var(--jam); background: #fcefec }
figure { break-inside: avoid }

/* A drawing that has grown for more lines of figures may be taller, so that they stay as large. */
figure :global(.drawing) { width: 100%; height: auto; max-height: calc(36rem * var(--growth)) }

/* The buttons go under the drawing, where they can't cover a figure. */
figure :global(.zoomable-buttons) { position: static; width: fit-content; margin: 0.25rem 0 0.25rem auto }

@media screen {
  .order-sheet {
    width: min(100%, 60rem);
    margin: 1.25rem auto;
    padding: clamp(1rem, 4vw, 3rem);
    border-radius: 4px;
    box-shadow: 0 1px 6px #0002;
  }
}

@media print {
  .order-sheet { padding-inline: 0.75rem }
  button, .segmented, figure :global(div:has(> button)) { display: none }
  figure :global(.drawing) { max-height: calc(3.9in * var(--growth)) }

  /* Zooming is for the screen. It's set on the element itself, and may still be gliding. */
  figure :global(.zoomable-picture) { scale: none !important; translate: none !important; transition: none !important }
}
