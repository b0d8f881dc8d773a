.lost {
  justify-content: space-between;
  max-height: 22dvh;
  overflow-y: auto;
  border-radius: 0;
  overflow-wrap: anywhere;
}

ul, li { margin: 0 }
button { flex: none; align-self: start }
