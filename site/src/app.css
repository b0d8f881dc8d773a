.app {
  display: grid;
  grid-template: auto auto minmax(0, 1fr) / minmax(0, 1fr);
  height: 100dvh;
}

main { grid-row: 3 }

.masthead {
  display: flex;
  align-items: center;
  gap: 16px;
  padding: 8px 16px;
  border-bottom: 1px solid var(--border);
  background: var(--background);
}

.masthead h1 { margin: 0; font-size: 22px; letter-spacing: 0; white-space: nowrap }
.masthead h1 i { color: light-dark(var(--type-red), #e8887f) }
.masthead p { margin: 0; color: var(--muted-foreground) }

@media (width < 1080px) {
  .masthead p { display: none }
}

@media (width < 600px) {
  .masthead { gap: 4px; padding: 6px 4px 6px 12px }
  .masthead h1 { font-size: 16px; line-height: 1; white-space: normal }
}
