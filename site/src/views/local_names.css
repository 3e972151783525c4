.names { display: grid; gap: 8px; padding-top: 10px; border-top: 1px solid var(--border) }
header, .entry { display: flex; align-items: center; gap: 6px }
h3, .entry > div { flex: 1; min-width: 0 }
h3, .names p { margin: 0 }
h3 { font-size: 0.95rem }
.name { font-size: 1.2rem }
.entry small { color: var(--muted-foreground) }
