.preview {
  display: grid;
  grid-template-columns: minmax(0, 1fr);
  gap: 12px;
  overflow-wrap: anywhere;
  outline: none;
}

h3 { margin: 0; font-size: 17px }
p, dl { margin: 0 }
.foreseen, .several-lines { max-height: 12rem; overflow-y: auto }
.foreseen :global(.effects) { display: block }
.stats { grid-template-columns: repeat(auto-fit, minmax(8rem, 1fr)); gap: 12px }
