.looks { display: grid; grid-template-columns: 1fr 1fr 84px; align-items: center; gap: 16px }
.pressed { padding: 4px; border-radius: 3px; background: var(--paper); box-shadow: 0 1px 3px #0004 }
