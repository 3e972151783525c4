.mark {
  display: inline-grid;
  flex: none;
  place-items: center;
  width: var(--mark-size, 1.4rem);
  height: var(--mark-size, 1.4rem);
  border-radius: 50%;
  background: var(--tone);
  color: white;

  :global(svg) { width: 72%; height: 72%; stroke-width: 3 }
}
