p, figure { margin: 0 }
.jobs { margin: 0; padding-inline-start: 24px }
.jobs li { margin: 0 0 6px }
.done { justify-self: start }

figure { max-width: 560px; padding-top: 12px; border-top: 1px solid var(--border) }
figcaption { margin-top: 8px; color: var(--muted-foreground); font-size: 12px }
.sides { display: flex; justify-content: space-between; margin-bottom: 6px }

svg { width: 100%; fill: var(--foreground) }
text { font: italic 13.5px var(--font-serif); dominant-baseline: central }
path { fill: none; stroke: var(--primary-text); stroke-width: 2.5; opacity: 0.25 }
path.is-type { stroke: light-dark(var(--type-red), #e8887f) }
path.changes, path:hover { opacity: 1 }
