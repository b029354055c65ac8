.app { display: flex; flex-direction: column; min-height: 100dvh; background: #eee9df }

.workspace {
  display: grid;
  grid-template: "setup stage review" minmax(0, 1fr) / 19.5rem minmax(0, 1fr) 21rem;
  height: calc(100dvh - 3.5rem);
}

.stage { grid-area: stage; display: flex; flex-direction: column; gap: 0.625rem; min-width: 0; padding: 0.75rem }

.views {
  flex: none;
  gap: 0.5rem;
  border: 0;
  box-shadow: none;

  [role="tab"] {
    display: grid;
    flex: 1 1 0;
    grid-template-columns: minmax(0, 1fr);
    gap: 0;
    min-width: 0;
    max-width: 10rem;
    height: auto;
    margin: 0;
    padding: 0.125rem 0.25rem 0.25rem;
    border: 2px solid transparent;
    border-radius: var(--radius);
    background: #f6f2ea;
    box-shadow: none;
    font-size: 0.8125rem;
  }

  [aria-selected="true"] { border-color: var(--primary); background: white }
}

.thumbnail {
  pointer-events: none;

  svg { width: 100%; height: 4rem }
  svg * { stroke-opacity: 0.35 }
  :is(text, .chain, .overall, .grid, .hidden-line) { display: none }
}

.board {
  display: flex;
  flex: 1;
  flex-direction: column;
  gap: 0.5rem;
  min-height: 0;
  margin: 0;
  padding: 0.75rem;
  border-radius: 12px;
  background: var(--paper);
  box-shadow: 0 1px 3px #0002;
}

.turn { display: flex; gap: 0.75rem; align-items: center; white-space: nowrap }

#drawing { flex: 1; min-height: 0 }
#drawing > svg { width: 100%; height: 100% }

.sums { display: grid; grid-template-columns: minmax(0, 1fr); gap: 0.125rem; margin: 0; padding-top: 0.5rem; border-top: 1px solid var(--border) }

.setup { grid-area: setup; display: flex; flex-direction: column; border-right: 1px solid var(--border); background: white }

.sidebar {
  position: relative;
  display: grid;
  grid-template-columns: minmax(0, 1fr);
  gap: 0.875rem;
  align-content: start;
  margin: 0;
  padding: 0.875rem 1rem 1.5rem;
  overflow-y: auto;

  :is(h2, h3, p) { margin: 0 }
  h2 { font-size: 1.25rem }
  h3 { font-size: 1.0625rem }
  p.muted { font-size: 0.8125rem }
}

.part { display: grid; grid-template-columns: minmax(0, 1fr); gap: 0.5rem }

.tile {
  display: grid;
  grid-template-columns: minmax(0, 1fr);
  gap: 0.25rem;
  place-items: center;
  align-content: start;
  border: 1px solid var(--border);
  border-radius: var(--radius);
  background: var(--paper);
  text-align: center;

  &:hover { border-color: var(--primary) }
  &[aria-pressed="true"] { border-color: var(--primary); box-shadow: 0 0 0 1px var(--primary) }
}

.steps { flex: none; gap: 0; padding-inline: 0.5rem }
.steps [role="tab"] { flex: 1; justify-content: center }
.review { grid-area: review; display: flex; flex-direction: column; border-left: 1px solid var(--border); background: white }

@media (width < 68rem) {
  .workspace {
    grid-template: "setup stage" minmax(34rem, calc(100dvh - 9rem)) "review review" auto / 19.5rem minmax(0, 1fr);
    height: auto;
  }

  .review { border-top: 1px solid var(--border); border-left: 0 }
}

@media (width < 50rem) {
  .workspace { grid-template: "stage" "setup" "review" / minmax(0, 1fr) }
  .setup { border: 0 }
  .stage, .board { padding: 0.5rem }
  .views { gap: 0.25rem }
  .views [role="tab"] { padding-inline: 0; font-size: 0.75rem }
  .thumbnail svg { height: 2.5rem }
  #drawing { flex: none }
  #drawing > svg { height: auto; max-height: 60dvh }
}

@media print {
  .app { display: block; background: none }
}
