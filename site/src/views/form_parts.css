.form { width: min(36rem, 100vw - 1.5rem); max-width: none }
.remove { margin-inline-end: auto }
h2 { margin: 0 }
