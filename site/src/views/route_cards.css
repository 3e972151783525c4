p, h3 { margin: 0 }
.disagreement { font-size: 0.9rem }

/* The routes are only side by side if each has room for the longest word of its stops. */
.routes { display: flex; flex-wrap: wrap; align-items: start; gap: 8px }

.route {
  display: flex;
  flex: 1 1 0;
  flex-direction: column;
  gap: 8px;
  max-width: 100%;
  padding: 8px;
  border-top: 4px solid var(--tone);
  border-radius: 10px;
  background: var(--tone-wash);
}

@media (max-width: 480px) {
  .route { flex-basis: 100% }
}

.route-line {
  padding: 4px 10px;
  border-inline-start: 4px solid var(--tone);
  border-radius: 8px;
  background: var(--tone-wash);
  font-size: 0.87rem;
}

h3 { color: var(--tone-text); font-size: 0.95rem }
ol, li { margin: 0; padding: 0; list-style: none }

.stop {
  --portrait-size: 2.1rem;
  --mark-size: 1.2rem;
  display: flex;
  align-items: center;
  gap: 6px;
  padding: 2px 6px 2px 2px;
  border-radius: 1.2rem;
  background: var(--card);
  font-size: 0.85rem;
  line-height: 1.15;

  b { flex: 1; min-width: 0; overflow-wrap: break-word }
  &.clash { outline: 2.5px solid #9a63dc }
}

.reason {
  margin-inline-start: 1.05rem;
  padding: 6px 0 6px 9px;
  border-inline-start: 3px dotted var(--tone);
  font-size: 0.83rem;
  line-height: 1.3;
}

small { display: block; color: var(--muted-foreground); font-size: 0.75rem }

/* It stands on the route's dotted line, in the uncertain answer's color. */
.doubt {
  margin-inline-start: 1.05rem;
  padding: 4px 0 0 9px;
  border-inline-start: 3px dotted var(--tone);
  color: var(--tone-text);
  font-size: 0.83rem;
  font-weight: 600;
  line-height: 1.3;
}

.alternatives { display: grid; grid-auto-rows: max-content; gap: 4px; max-height: 14rem; overflow-y: auto }

.alternatives button {
  padding: 4px 8px;
  border: 1px solid var(--border);
  border-radius: 8px;
  background: var(--card);
  font-size: 0.8rem;
  line-height: 1.25;
  text-align: start;

  &[aria-pressed="true"] { border-color: var(--tone); background: var(--tone); color: white }
}
