/* Only the list scrolls, so Add and Cancel are always in reach. */
.copies {
  display: flex;
  flex-direction: column;
  gap: 0;
  width: min(46rem, 100vw - 1rem);
  max-width: none;
  max-height: calc(100dvh - 1.5rem);
  padding: 0;
  overflow: hidden;
}

h2, h3, p, ul, li, footer, .scroller { margin: 0 }
h2 { padding: 14px 16px }
h3 { font-size: 1.05rem }

.scroller {
  display: grid;
  grid-auto-rows: max-content;
  gap: 16px;
  padding: 14px 16px;
  overflow-y: auto;
  overscroll-behavior: contain;
  border-block: 1px solid var(--border);
  outline-offset: -2px;
}

section { display: grid; gap: 4px }
ul { padding: 0; list-style: none }

li { display: flex; flex-wrap: wrap; align-items: start; gap: 6px 12px; padding-block: 8px }
li + li { border-top: 1px solid var(--border) }
li > * { flex: 1 1 16rem; min-width: 0 }

label { display: flex; align-items: start; gap: 10px; font-size: 1rem; font-weight: normal; opacity: 1 }
input { flex: none; width: 1.2rem; height: 1.2rem; margin-top: 2px }

.words { display: grid; min-width: 0; line-height: 1.35 }
small { color: var(--muted-foreground); font-size: 0.85rem }
.note, .why { font-size: 0.9rem }
.source, .caption { color: var(--foreground) }

.versions { display: grid; gap: 6px }
.versions, .why { margin-inline-start: calc(1.2rem + 10px) }
.ours, .other, .why { padding: 6px 10px; border-radius: 8px; background: var(--accent) }

footer { display: flex; flex-flow: row wrap; align-items: center; justify-content: end; gap: 8px; padding: 10px 16px }
.updated { flex-basis: 100% }
.counts { flex: 1 1 18rem }
