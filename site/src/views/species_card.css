.species { display: grid; gap: 14px }

header { display: flex; align-items: center; gap: 12px }
.species > header { --portrait-size: 4.6rem }
hgroup, h3 { flex: 1; min-width: 0 }
h2 { font-size: 1.5rem }
h2, h3, h4, p { margin: 0 }
h3 { font-size: 0.95rem }
h4 { color: var(--muted-foreground); font-size: 0.8rem }

.suppose { display: flex; flex-wrap: wrap; gap: 8px }
.suppose button { flex: 1 0 auto; padding-inline: 6px }

section { display: grid; gap: 8px; padding-top: 10px; border-top: 1px solid var(--border) }

ul { display: grid; gap: 10px; margin: 0; padding: 0; list-style: none }
ul:empty { display: none }
li { display: flex; align-items: start; gap: 10px; margin: 0 }
li > div, .entry > div { flex: 1; min-width: 0 }
li button.link { text-align: start }
.later :global(.portrait) { filter: grayscale(1); opacity: 0.7 }

.entry { display: flex; align-items: start; gap: 6px }
.entry + .entry { margin-top: 6px }
small { display: block; color: var(--muted-foreground) }
.note { font-size: 0.87rem }
