.credit, .protected { font: 400 12.5px var(--font-sans) }
.credit { color: color-mix(in oklab, var(--foreground) 72%, transparent) }
.protected { color: var(--primary-text); white-space: nowrap }
.protected :global(svg) { display: inline; margin-inline: 2px; vertical-align: -2px }
.nameless { font-family: var(--font-sans); font-size: 0.92em }
