path {
  fill: color-mix(in srgb, var(--color), #1d1408 var(--shade));
  stroke: color-mix(in srgb, var(--color), #1d1408 calc(var(--shade) + var(--edge, 22%)));
  stroke-width: 0.6;
  stroke-linejoin: round;
}

.in-finish { --color: var(--paint) }
.in-recess { --color: color-mix(in srgb, var(--paint) 94%, black) }
.in-jam { --color: #e8604e }
.in-steel { --color: var(--steel) }
.in-metal { --color: var(--metal) }
.in-dark { --color: #3b3e40 }
.in-stone { --color: #fbfaf7 }
.in-maple { --color: var(--maple) }
.in-hollow { --color: #b99a66 }
.in-liner { --color: #eef2f4 }
.in-glass { --color: #cfe8f3 }
.in-wall { --color: #f3ebdb; --edge: 8% }
.in-casing { --color: white }
.in-floor { --color: #dcbc90 }
.in-seam { --color: #c9a779; --edge: 0% }
