.toolbar { display: flex; gap: 4px; margin-inline-start: auto }

@media (width < 600px) {
  .toolbar { gap: 0 }
  .toolbar > :global(button) { width: 38px; min-width: 0; padding-inline: 0 }
}
