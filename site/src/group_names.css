.why { margin: 0; font-size: 13px }
.others { margin: -4px 0 0; padding: 0; list-style: none; font-size: 13px; overflow-wrap: anywhere }
.others li { margin: 0 }
.others small { color: var(--muted-foreground); font-size: 12px }

.tie { display: grid; gap: 6px; margin-bottom: 4px }
.tie button { justify-content: start; height: auto; padding-block: 5px; text-align: start; white-space: normal }
.reopen { justify-self: start; font-size: 12px }
.name-it { justify-self: start }
.name-it, .tie button { border: 1px solid var(--input) }
:is(.name-it, .tie button):not(:hover) { background: var(--card) }
