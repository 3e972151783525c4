.toolbar { --gap: 6px; margin-inline-start: auto }
