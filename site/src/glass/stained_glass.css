.stained-glass { display: block; width: 100%; stroke-linejoin: round }
.piece { stroke: #17132a; stroke-width: 2 }

.pane, .bare { fill: #47436a; fill-opacity: 0.88; stroke: #17132a; stroke-width: 2.4 }
.pane { transition: fill-opacity 1.6s ease-out, fill 1.6s ease-out }

/* No two sheets of glass are quite the same shade. */
.tint-1 { fill: #3f3b60 }
.tint-3 { fill: #4f4b74 }
.lit { fill: #fff; fill-opacity: 0 }
.lit.tint-1 { fill: #1a1040; fill-opacity: 0.08 }
.lit.tint-2 { fill-opacity: 0.08 }
.lit.tint-3 { fill-opacity: 0.16 }

.wall { fill: var(--wall); fill-rule: evenodd }
.stone { fill: none; stroke: var(--stone); stroke-width: 12 }
.frame { fill: none; stroke: #17132a; stroke-width: 4 }

@media (prefers-reduced-motion: reduce) { .pane { transition: none } }
