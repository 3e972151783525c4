.pictures { display: flex; flex-flow: row wrap; gap: 7px }

.pictures label {
  --portrait-size: 3.2rem;
  position: relative;
  display: flex;
  border-radius: 50%;

  input { position: absolute; inset: 0; width: 100%; height: 100%; margin: 0; opacity: 0; cursor: pointer }
  &:has(:checked) { box-shadow: 0 0 0 2px var(--background), 0 0 0 5px var(--primary) }
  &:has(:focus-visible) { outline: 2px solid var(--foreground); outline-offset: 5px }
}
