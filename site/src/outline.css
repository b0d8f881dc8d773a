.outline {
  display: grid;
  grid-template-columns: auto minmax(0, 1fr);
  align-content: start;
  align-items: start;
  gap: 16px;
  padding: 16px;
  overflow-y: auto;
}

.genera {
  display: grid;
  grid-template-columns: repeat(auto-fit, minmax(min(100%, 320px), 1fr));
  align-items: start;
  gap: 16px;
}

.first-steps { grid-column: 1 / -1 }

.genus, .species, .unsorted {
  display: grid;
  grid-template-columns: minmax(0, 1fr);
  align-content: start;
  gap: 8px;
  border-radius: 8px;
}

.genus {
  grid-template-columns: repeat(auto-fill, minmax(min(100%, 320px), 1fr));
  padding: 8px 10px 10px;
  border: 1px solid var(--manila-edge);
  background: var(--manila);
}

.genus > :global(:not(.species)) { grid-column: 1 / -1 }

.species {
  gap: 6px;
  padding: 6px 10px 10px;
  border: 1px solid transparent;
  background: var(--card);
  box-shadow: 0 1px 3px #0002;
}

.species.is-nameless { border: 1px dashed var(--warning); background: var(--warning-soft) }

header { display: flex; align-items: center; gap: 4px }
h2, h3 { margin: 0; letter-spacing: 0; line-height: 1.25; overflow-wrap: anywhere }
h2 { font-size: 21px }
h3 { font-size: 16px }

.unsorted { gap: 2px; min-height: 150px; padding: 10px 4px 6px; border: 1.5px dashed var(--input) }
.unsorted h2 { font: 600 13px var(--font-sans); text-align: center }
.unsorted p { margin: 0; color: var(--muted-foreground); font-size: 12px; text-align: center }

.rail { position: sticky; top: 0; display: grid; gap: 12px; width: 104px }
.rail .vacancy { min-height: 84px }

/* A long pile scrolls by itself, so that it stays beside whichever species is in view. */
.unsorted :global(.sheets) { justify-content: center; max-height: 48dvh; padding: 5px 0; overflow: hidden auto; scrollbar-width: thin }

.vacancy {
  display: grid;
  place-items: center;
  padding: 8px;
  border: 1.5px dashed color-mix(in oklab, var(--foreground) 30%, transparent);
  border-radius: 8px;
  color: color-mix(in oklab, var(--foreground) 72%, transparent);
  font-size: 12px;
  text-align: center;
}

.grip, .title { cursor: grab; user-select: none }
.grip { display: grid; margin-inline-start: -8px; padding: 6px 2px 6px 4px; color: var(--muted-foreground); touch-action: none }
.title { flex: 1; min-width: 0 }

.is-dragging, .is-dragging * { cursor: grabbing; user-select: none }
.is-over { box-shadow: 0 0 0 3px var(--ring) }
.vacancy.is-over, .is-over > .vacancy { background: var(--selected); color: var(--foreground) }

/* The way to a new species stays within reach, however long the genus is. */
.is-dragging .genus > .vacancy { position: sticky; bottom: -10px; box-shadow: 0 0 0 6px var(--manila) }
.is-dragging .genus:not(.is-over) > .vacancy { background: var(--manila) }

/* A title is drawn afresh when its name changes, and so lights up. */
.title { border-radius: 4px; animation: renamed 1.4s ease-out }
@keyframes renamed { from { background: light-dark(#ffe08a, #6b5a1e) } }

@media (width < 600px) {
  .outline { grid-template-columns: minmax(0, 1fr); padding: 10px }
  .rail { position: static; grid-template-columns: minmax(0, 1fr) 100px; width: auto }
  .unsorted { min-height: 0 }
}
