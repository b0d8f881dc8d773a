.sheets {
  display: flex;
  flex-wrap: wrap;
  align-items: start;
  gap: 7px;
  margin: 0;
  padding: 0;
  list-style: none;
}

.sheets li { margin: 0 }

.sheets button { display: block; padding: 0; border-radius: 3px; transition: translate 0.12s }
.sheets button.in-hand { opacity: 0.35 }
.sheets button:hover { translate: 0 -2px }
.sheets button[aria-pressed="true"] { box-shadow: 0 0 0 1px var(--card), 0 0 0 4px var(--ring) }

.specimen {
  display: grid;
  grid-template-columns: minmax(0, 1fr);
  width: 68px;
  border: 1.5px solid #d6ccae;
  border-radius: 3px;
  background: var(--paper);
  color: var(--paper-ink);
  box-shadow: 0 1px 2px #0003;
  text-align: center;
  user-select: none;
  overflow-wrap: anywhere;
}

.specimen :global(svg) { width: 100%; height: 74px }
.specimen.is-type { border-color: var(--type-red) }
.collector { padding: 0 2px 3px; font-size: 11px; line-height: 1.2 }

.tag {
  padding: 1px 2px;
  background: var(--type-red);
  color: white;
  font: italic 13.5px/1.15 var(--font-serif);
}

.tag.of-genus { background: #671c17 }
