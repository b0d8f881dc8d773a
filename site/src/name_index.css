.name-index { width: min(980px, 100vw - 24px); max-width: none }
h2 { margin: 0 }
