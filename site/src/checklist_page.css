p, li, h3 { margin: 0 }
h3 { padding-top: 12px; border-top: 1px solid var(--border); font: 600 14px var(--font-sans) }
small { color: var(--muted-foreground); font-size: 12px }
mark { padding: 1px 3px; margin-inline: -3px; background: var(--warning-soft); color: inherit }

.totals { padding-bottom: 12px; border-bottom: 1px solid var(--border) }
.checklist, .pairings { margin: 0; padding: 0; list-style: none }

/* Lines that wrap hang under their names. */
.checklist li { padding-inline-start: calc(var(--indent) + 14px); text-indent: -14px }
.checklist li { --indent: 14px; margin-top: 6px; font-weight: 600 }
.checklist .of-genus { --indent: 0px; margin-top: 16px; font-size: 18px }
.checklist .synonym, .checklist .unplaced { margin-top: 0; font-size: 13px; font-weight: 400 }
.checklist .synonym:not(.of-genus) { --indent: 26px }
.checklist .unplaced { --indent: 0px }
.checklist li:first-child { margin-top: 0 }

.pairings li { padding: 12px 0; border-top: 1px solid var(--border) }
.new-name i { font-size: 18px; font-weight: 600 }
