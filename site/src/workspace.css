.bench {
  display: grid;
  grid-template: minmax(0, 1fr) auto / minmax(0, 1fr);
  height: 100%;
  background: var(--table);
  outline: none;
}

.sections { display: grid; grid-template: auto minmax(0, 1fr) / minmax(0, 1fr); height: 100% }
.sections :global([role="tablist"]) { padding-inline: 12px }
.panel { margin: 0; padding: 0; overflow-y: auto }

.result {
  display: grid;
  grid-template-columns: minmax(0, 1fr);
  gap: 12px;
  padding: 16px 20px 24px;
  overflow-wrap: anywhere;
}
