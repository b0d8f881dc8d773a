.help { width: min(800px, 100vw - 24px); max-width: none }
h2 { margin: 0 }
h3 { margin: 0 0 8px; font-size: 17px }
ol, ul { margin: 0 0 16px; padding-inline-start: 20px }
li { margin: 0 0 6px }
