.what-if { display: grid; grid-template-columns: minmax(0, 1fr); gap: 12px }
h2, h3, p { margin: 0 }

.question {
  display: grid;
  grid-template-columns: auto minmax(0, 1fr);
  align-items: center;
  gap: 6px 8px;

  > div { display: flex; align-items: center; gap: 6px }
  span { white-space: nowrap }
  select { flex: 1; width: 0; font-weight: 600 }
  select[aria-label="Fewer or more"] { flex: none; width: auto }
}

.use-local-names { justify-self: start }

.verdict {
  --mark-size: 2.6rem;
  display: flex;
  align-items: center;
  gap: 12px;
  padding: 10px 12px;
  border-radius: 12px;
  background: var(--tone-wash);

  h2 { color: var(--tone-text); font-size: 1.25rem }
  p { font-size: 0.9rem }
}

section { display: grid; gap: 8px; padding: 10px; border-radius: 12px; background: var(--tone-wash) }
h3 { display: flex; align-items: center; gap: 8px; color: var(--tone-text); font-size: 1rem }
.choices { display: flex; flex-wrap: wrap; gap: 6px }

.examples { display: grid; gap: 8px }

.examples button {
  display: flex;
  align-items: center;
  justify-content: start;
  padding: 8px 10px;
  border: 1px solid var(--border);
  border-radius: 12px;
  text-align: start;

  &:hover { border-color: var(--primary); background: var(--accent) }
  :global(.portrait + .portrait) { margin-inline: -8px 10px; box-shadow: 0 0 0 2px var(--card) }
}
