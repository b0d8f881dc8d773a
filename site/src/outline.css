.outline {
  display: grid;
  grid-template-columns: auto minmax(0, 1fr);
  align-content: start;
  align-items: start;
  gap: 16px;
  padding: 16px;
  overflow-y: auto;
}

.genera {
  display: grid;
  grid-template-columns: repeat(auto-fill, minmax(min(100%, 340px), 1fr));
  align-items: start;
  gap: 16px;
}

.genus, .species, .unsorted {
  display: grid;
  grid-template-columns: minmax(0, 1fr);
  align-content: start;
  gap: 8px;
  border-radius: 8px;
}

.genus { padding: 8px 10px 10px; border: 1px solid var(--manila-edge); background: var(--manila) }

.species {
  gap: 6px;
  padding: 6px 10px 10px;
  border: 1px solid transparent;
  background: var(--card);
  box-shadow: 0 1px 3px #0002;
}

.species.is-nameless { border: 1px dashed var(--warning); background: var(--warning-soft) }

header { display: flex; align-items: center; gap: 4px }
h2, h3 { flex: 1; min-width: 0; margin: 0; letter-spacing: 0; line-height: 1.25; overflow-wrap: anywhere }
h2 { font-size: 21px }
h3 { font-size: 16px }

.why { margin: 0; font-size: 13px }
.others { margin: -4px 0 0; padding: 0; list-style: none; font-size: 13px; overflow-wrap: anywhere }
.others li { margin: 0 }
.others small { color: var(--muted-foreground); font-size: 12px }

.unsorted { width: 100px; min-height: 150px; padding: 10px 12px; border: 1.5px dashed var(--input) }
.unsorted h2 { font: 600 13px var(--font-sans); text-align: center }
.unsorted p { margin: 0; color: var(--muted-foreground); font-size: 12px; text-align: center }

@media (width < 600px) {
  .outline { grid-template-columns: minmax(0, 1fr); padding: 10px }
  .unsorted { width: auto; min-height: 0 }
  .unsorted :is(h2, p) { text-align: start }
}
