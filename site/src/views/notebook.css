.notebook {
  display: grid;
  grid-template-columns: minmax(0, 1fr);
  gap: 28px;
  max-width: 76rem;
  margin-inline: auto;
  padding-block: 14px;
}

h2 { margin: 0 0 10px }

.thanks { display: flex; flex-wrap: wrap; gap: 8px; margin: 0; padding: 0; list-style: none }

.thanks li {
  display: grid;
  margin: 0;
  padding: 8px 14px;
  border-inline-start: 4px solid var(--primary);
  border-radius: 8px;
  background: var(--accent);
}

small { color: var(--muted-foreground) }

.pictured { --portrait-size: 2rem; display: inline-flex; align-items: center; gap: 8px; vertical-align: middle }

/* A name may break anywhere, so a table would otherwise squeeze its column to a letter or two. */
.pictured :global(b) { min-width: 6.5em }
.local-names .typed { display: inline-block; min-width: 9em }

@media print {
  .rows :global(.wrap) { min-width: 6em }
}

@media screen {
  .rows { max-height: 60vh }
}

/* The tables' filters list the sources, and two of those may differ only in their spaces. */
section :global(label:has([type="checkbox"])) { white-space: pre-wrap }
