.dock {
  display: grid;
  align-items: safe center;
  min-height: 68px;
  max-height: 22dvh;
  padding: 10px 16px;
  overflow-y: auto;
  border-top: 1px solid var(--border);
  background: var(--background);
  overflow-wrap: anywhere;
}

.news p { margin: 0; color: var(--muted-foreground) }

.effects {
  display: flex;
  flex-wrap: wrap;
  gap: 0 16px;
  margin: 0;
  padding: 0;
  list-style: none;
}

.effects li { margin: 0 }
