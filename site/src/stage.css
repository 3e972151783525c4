.window {
  position: relative;
  container-type: inline-size;
  border-radius: 14px;
  overflow: hidden;
}

/* --unit is one of the picture's own units, in which layout.stet measures everything. */
.stage {
  position: relative;
  width: 100cqw;
  aspect-ratio: 1200 / 760;
  overflow: hidden;
  user-select: none;
  --unit: calc(100cqw / 1200);

  &[data-frame="tall"] { aspect-ratio: 640 / 1060; --unit: calc(100cqw / 640) }
}

svg { position: absolute; inset: 0; width: 100%; height: 100% }

.arrow {
  --color: #fff8e6;
  --width: 2.4px;
  fill: none;
  stroke-linecap: round;
  stroke-linejoin: round;
  animation: appear 0.5s 0.25s backwards;

  .edge { stroke: rgb(10 22 40 / 0.5); stroke-width: calc(var(--width) + 2.4px) }
  .line { stroke: var(--color); stroke-width: var(--width) }
  .head { fill: var(--color); stroke: rgb(10 22 40 / 0.6); stroke-width: 1.2 }

  &.faint { opacity: 0.25 }
  &:has(.travel) { --color: #13283c; --width: 11px }
  &:has(.travel) .head { fill: white; d: path("M10 0L-13 -12L-9 0L-13 12Z") }
}

/* The dashes travel the way that the change does, which may be against the arrow. */
.travel {
  stroke-width: 7;
  animation: travel 1.1s linear infinite;

  &[data-tone="fall"] { stroke: #ff9d57; stroke-dasharray: 15 13 }
  &[data-tone="rise"] { stroke: #6ff0b8; stroke-dasharray: 0 14 }
  &[data-way="to_food"] { animation-direction: reverse }
}

@keyframes travel { to { stroke-dashoffset: -28 } }

@keyframes appear { from { opacity: 0 } }

.token {
  --portrait-size: calc(70 * var(--unit));
  position: absolute;
  display: block;
  width: var(--portrait-size);
  height: var(--portrait-size);
  min-height: 0;
  padding: 0;
  border-radius: 50%;
  translate: -50% -50%;
  box-shadow: 0 0 0 calc(var(--rim-width, 3) * var(--unit)) var(--rim, white), 0 3px 10px rgb(0 10 30 / 0.45);
  animation: appear 0.5s;
  transition: left 0.5s, top 0.5s, scale 0.5s, opacity 0.3s;

  &:hover { --rim: #ffd966; z-index: 1 }
  &.here { --rim: #ffd966; --rim-width: 6 }
  &.resting { filter: grayscale(1); opacity: 0.7 }
  &.faint:not(:hover, :focus-visible) { opacity: 0.6 }
}

.token :global(.mark), .supposed {
  --mark-size: calc(32 * var(--unit));
  position: absolute;
  box-shadow: 0 0 0 calc(2 * var(--unit)) white;
}

.token :global(.mark) { top: -10%; right: -16% }

.supposed {
  bottom: 88%;
  left: 50%;
  translate: -50%;
  padding: 0 calc(10 * var(--unit));
  border-radius: 99px;
  background: #ffd966;
  color: var(--ink);
  font-size: calc(16 * var(--unit));
  font-weight: 700;
}

.label {
  position: absolute;
  top: calc(100% - 2 * var(--unit));
  left: 50%;
  translate: -50%;
  display: grid;
  width: max-content;
  max-width: calc(190 * var(--unit));
  padding: var(--unit) calc(7 * var(--unit));
  border-radius: calc(8 * var(--unit));
  background: rgb(255 255 255 / 0.95);
  color: var(--ink);
  font-size: calc(15.5 * var(--unit));
  line-height: calc(18 * var(--unit));
  text-align: center;

  /* A name that's too long for its label ends in "…", and is whole on its card. */
  * { white-space: pre; overflow: hidden; text-overflow: ellipsis }
  small { color: #34506a; font-size: calc(13 * var(--unit)); line-height: inherit }
}

.back { position: absolute; bottom: 10px; left: 10px; background: var(--background) }

/* The scenery dims behind a center, since the tokens no longer stand where they live. */
.captions {
  position: absolute;
  inset: 0;
  display: grid;
  align-content: space-between;
  padding: calc(16 * var(--unit));
  background: radial-gradient(circle at 50% 47%, rgb(12 28 52 / 0.3), rgb(12 28 52 / 0.75));
  color: white;
  font-size: calc(21 * var(--unit));
  text-align: center;
  animation: appear 0.5s;

  p { margin: 0 }
}

.stage[data-frame="tall"] .captions { padding-bottom: calc(84 * var(--unit)) }

@media (prefers-reduced-motion: reduce) {
  .stage * { animation: none !important; transition: none }
}
