/* Lines keep their width on the screen, however large the room is. */
.drawing { display: block; user-select: none; print-color-adjust: exact }
.drawing * { vector-effect: non-scaling-stroke }

.drawing {
  text { fill: var(--ink); text-anchor: middle; dominant-baseline: central; pointer-events: none }
  tspan { dominant-baseline: central }
  .line, .ticks { fill: none; stroke: var(--pencil) }
  .hidden-line { fill: none; stroke: var(--pencil); stroke-dasharray: 4 3; stroke-width: 0.75 }
  .leader { stroke: var(--pencil); stroke-width: 0.5 }
  .leader ~ g text { stroke: white; stroke-width: 3; stroke-linejoin: round; paint-order: stroke }
  .overall text, .tag-number { font-weight: 700 }
  .of-filler text { fill: var(--filler-ink); font-weight: 700 }
  .of-filler .ticks { stroke: var(--filler-ink); stroke-width: 1.5 }
  .gap rect { fill: #ffffff66; stroke: var(--pencil); stroke-dasharray: 5 4 }
  .gap text { fill: #6b655b }
  .masonry { fill: #45413a; stroke: #45413a }
  .opening-window { fill: #d9ecf5; stroke: var(--ink) }
  .opening-doorway { fill: var(--paper); stroke: var(--pencil) }
  .drain { fill: var(--water); stroke: white; stroke-width: 1.5 }
  .counter { fill: var(--stone); stroke: var(--pencil) }
  .filler { fill: var(--filler); stroke: var(--filler-ink); stroke-width: 0.75 }
  .end-panel { fill: var(--end-panel); stroke: var(--end-panel); stroke-width: 0.75 }
  .panel { fill: var(--paint); stroke: var(--ink); stroke-width: 0.75 }
  .steel .panel { fill: var(--steel) }
  .tap { fill: none; stroke: #6f777c; stroke-width: 8; stroke-linecap: round; vector-effect: none }
}

.plan {
  .floor { fill: #f3ead9 }
  .unmeasured { fill: none; stroke: #45413a; stroke-dasharray: 4 3 }
  .grid { stroke: #e6dac3 }
  .top { fill: color-mix(in srgb, var(--paint) 42%, white); stroke: var(--ink) }
  .top.tall { fill: color-mix(in srgb, var(--paint) 72%, white) }
  .top.steel { fill: #e2e5e7 }
  .seam { fill: none; stroke: var(--seam); stroke-width: 3.5; stroke-dasharray: 7 4 }
  .basin { fill: #f4f8fa; stroke: #6f777c }
  .burner { fill: #c3c8cb; stroke: #6f777c }
  .pull { fill: none; stroke: var(--ink); stroke-width: 4; stroke-linejoin: round; vector-effect: none }
  .drawer-box { fill: var(--maple); stroke: #a5854c }
  .sweep { fill: none; stroke: var(--pencil); stroke-width: 0.5; stroke-dasharray: 3 4 }
  .jammed .sweep { fill: var(--jam); fill-opacity: 0.08; stroke: var(--jam); stroke-width: 1 }
  .jammed .panel { fill: var(--jam); stroke: var(--jam) }

  .marker circle { fill: var(--jam); stroke: white; stroke-width: 1.5 }
  .marker.elsewhere { opacity: 0.55 }
  .marker text { fill: white; font-size: 0.9em; font-weight: 700 }

  .faint :is(.tag, .gap, .front, .filler, .hidden-line) { display: none }
  .layer-base.faint { opacity: 0.25 }
  .layer-upper.faint .top { fill: none; stroke-opacity: 0.18; stroke-dasharray: 5 4 }
}

.wall-view {
  .plaster { fill: #f3ede1; stroke: #ddd3c0 }
  .casing { fill: white; stroke: var(--pencil) }
  .carcass { fill: color-mix(in srgb, var(--paint) 85%, black); stroke: var(--ink); stroke-width: 0.75 }
  .appliance { fill: var(--steel); stroke: var(--ink); stroke-width: 0.75 }
  .toe-kick { fill: color-mix(in srgb, var(--paint) 40%, black) }
  .cooktop, .inset-oven_glass { fill: #33373b }
  .inside { fill: var(--maple) }
  .liner { fill: #eef2f4 }
  .shelf { fill: #0003 }
  .inset-painted { fill: #0000000f; stroke: #0004; stroke-width: 0.75 }
  .inset-glass { fill: #e3f0f2d9; stroke: #0005; stroke-width: 0.75 }
  .handle { fill: var(--metal); stroke: var(--metal) }
  .steel .handle { fill: #6f777c; stroke: #6f777c; stroke-width: 2 }
  .section { fill: #e7e1d4; stroke: var(--pencil) }
  .jammed .panel { fill: color-mix(in srgb, var(--jam) 45%, white); stroke: var(--jam); stroke-width: 1.5 }
  text.on-dark { fill: white }
  &.large-lettering .on-dark { stroke: color-mix(in srgb, var(--paint) 40%, black); stroke-width: 3; stroke-linejoin: round; paint-order: stroke }
}

.grip { fill: transparent; outline: none; cursor: grab }
.app:not(:has(.carried)) .grip:hover { fill: #ffffff38 }
.grip:focus-visible { stroke: var(--water); stroke-width: 2; stroke-dasharray: 5 3 }
.selection { fill: #2f80b81f; stroke: var(--water); stroke-width: 3 }

.carried {
  position: fixed;
  z-index: 10;
  padding: 0.25rem 0.75rem;
  border-radius: 1rem;
  background: var(--ink);
  color: white;
  font-weight: 600;
  white-space: nowrap;
  translate: -50% -170%;
  pointer-events: none;

  &.refused { background: var(--jam) }
}

.app:has(.carried) * { cursor: grabbing }
