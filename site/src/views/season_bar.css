.seasons {
  display: grid;
  grid-template-columns: repeat(6, minmax(0, auto));
  gap: 4px;
}

button {
  position: relative;
  display: grid;
  align-content: start;
  padding: 5px 4px;
  border-top: 4px solid var(--tint);
  border-radius: 8px;
  background: color-mix(in srgb, var(--tint) 14%, transparent);
  line-height: 1.3;
  text-align: center;

  &:hover { background: color-mix(in srgb, var(--tint) 30%, transparent) }
  &[aria-pressed="true"] { background: var(--tint); color: white }

  &[data-season="winter"] { --tint: #3a4590 }
  &[data-season="early_spring"] { --tint: #2f6db3 }
  &[data-season="spring"] { --tint: #147d86 }
  &[data-season="summer"] { --tint: #447a2b }
  &[data-season="early_fall"] { --tint: #ab5120 }
  &[data-season="freeze_up"] { --tint: #7d4a8c }
}

button :global(.mark) {
  --mark-size: 1.25rem;
  position: absolute;
  top: -13px;
  right: -1px;
  box-shadow: 0 0 0 2px var(--background);
}

small.typed {
  max-width: 14rem;
  width: 100%;
  margin-inline: auto;
  overflow: hidden;
  color: inherit;
  font-size: 0.72rem;
  white-space: pre;
  text-overflow: ellipsis;
}

@media (max-width: 700px) {
  .seasons { grid-template-columns: repeat(3, minmax(0, auto)); row-gap: 8px }
  small.typed { font-size: 0.62rem }
}
