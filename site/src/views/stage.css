.window {
  position: relative;
  container-type: inline-size;
  border-radius: 14px;
  overflow: hidden;
}

/* --unit is one of the picture's own units, in which layout.stet measures everything. */
.stage {
  position: relative;
  width: 100cqw;
  aspect-ratio: 1200 / 760;
  overflow: hidden;
  user-select: none;
  --unit: calc(100cqw / 1200);

  &[data-frame="tall"] { aspect-ratio: 640 / 1060; --unit: calc(100cqw / 640) }
}

/* The picture jumps to the keyboard's focus, so that the page can then scroll to where that is. */
.window :global(:has(.token:focus-visible)) { transition: none !important }

svg { position: absolute; inset: 0; width: 100%; height: 100% }

.back { position: absolute; bottom: 10px; left: 10px; background: var(--background) }

/* The scenery dims behind a center, since the tokens no longer stand where they live. */
.captions {
  position: absolute;
  inset: 0;
  display: grid;
  align-content: space-between;
  padding: calc(16 * var(--unit));
  background: radial-gradient(circle at 50% 47%, rgb(12 28 52 / 0.3), rgb(12 28 52 / 0.75));
  color: white;
  font-size: calc(21 * var(--unit));
  text-align: center;
  animation: appear 0.5s;

  p { margin: 0 }
}

.stage[data-frame="tall"] .captions { padding-bottom: calc(84 * var(--unit)) }
