.inspector { gap: 0.625rem; padding-bottom: 1rem; border-bottom: 1px solid var(--border) }
.widths { display: grid; grid-template-columns: repeat(5, 1fr); gap: 0.25rem }
.widths button { padding: 0.25rem }
.moves { display: grid; grid-template-columns: minmax(0, 1fr) repeat(3, auto); gap: 0.25rem; align-items: end }

@media (width >= 68rem) {
  .inspector { position: sticky; top: 0; z-index: 1; background: white; box-shadow: 0 -1rem white }
}

/* Where the door check is below the drawing, this stays in sight along the bottom. */
@media (width < 68rem) {
  .inspector {
    position: fixed;
    z-index: 5;
    inset: auto auto 0 0;
    box-sizing: border-box;
    width: min(100%, 27rem);
    padding: 0.75rem 1rem;
    border-radius: 12px 12px 0 0;
    background: white;
    box-shadow: 0 0 1rem #0004;
  }

  .widths { grid-template-columns: repeat(10, 1fr); font-size: 0.8125rem }
  .widths button { padding-inline: 0 }
}
