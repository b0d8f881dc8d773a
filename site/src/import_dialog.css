.importing { width: min(760px, 100vw - 24px); max-width: none }
textarea { height: 11rem; field-sizing: fixed; white-space: pre; tab-size: 16 }
.back { margin-inline-end: auto }
