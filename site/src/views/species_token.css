.token {
  --portrait-size: calc(70 * var(--unit));
  position: absolute;
  display: block;
  width: var(--portrait-size);
  height: var(--portrait-size);
  min-height: 0;
  padding: 0;
  border-radius: 50%;
  translate: -50% -50%;
  touch-action: none;
  animation: appear 0.5s;
  transition: left 0.5s, top 0.5s, scale 0.5s;

  &.lit { z-index: 1 }
  &:hover, &:focus-visible { --rim: #ffd966; z-index: 2 }

  /* Two tones, so that one of them shows on any scenery. */
  &:focus-visible { --rim-width: 10; outline: calc(3 * var(--unit)) solid var(--ink); outline-offset: calc(2 * var(--unit)) }

  &.carried { z-index: 3; cursor: grabbing; transition: none }
  &.here { --rim: #ffd966; --rim-width: 6 }

  /* The portrait fades, but the label only turns gray, so that it can be read on any scenery. */
  &.resting:not(:focus-visible) { --fade: 0.7; --paper: #c6cfd9 }
  &.faint:not(:hover, :focus-visible) { --fade: 0.6; --paper: #c6cfd9 }
  &.faint b { font-weight: 400 }
}

.token :global(.portrait) {
  box-shadow: 0 0 0 calc(var(--rim-width, 3) * var(--unit)) var(--rim, white), 0 3px 10px rgb(0 10 30 / 0.45);
}

.token :global(:is(.portrait, .mark)) { opacity: var(--fade, 1); transition: opacity 0.3s }

.resting > :global(*) { filter: grayscale(1) }

.token :global(.mark), .supposed {
  --mark-size: calc(32 * var(--unit));
  position: absolute;
  box-shadow: 0 0 0 calc(2 * var(--unit)) white;
}

.token :global(.mark) { top: -10%; right: -16% }

.supposed {
  bottom: 88%;
  left: 50%;
  translate: -50%;
  padding: 0 calc(10 * var(--unit));
  border-radius: 99px;
  background: #ffd966;
  color: var(--ink);
  font-size: calc(16 * var(--unit));
  font-weight: 700;
}

.label {
  position: absolute;
  top: calc(100% - 2 * var(--unit));
  left: 50%;
  translate: -50%;
  display: grid;
  width: max-content;
  max-width: calc(190 * var(--unit));
  padding: var(--unit) calc(7 * var(--unit));
  border-radius: calc(8 * var(--unit));
  background: var(--paper, rgb(255 255 255 / 0.95));
  color: var(--ink);
  font-size: calc(15.5 * var(--unit));
  line-height: calc(18 * var(--unit));
  text-align: center;

  /* A name that's too long for its label ends in "…", and is whole on its card. */
  * { white-space: pre; overflow: hidden; text-overflow: ellipsis }
  small { color: #28415a; font-size: calc(13 * var(--unit)); line-height: inherit }
}
