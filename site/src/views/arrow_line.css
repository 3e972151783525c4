.arrow {
  --color: #fff8e6;
  --width: 2.4px;
  fill: none;
  stroke-linecap: round;
  stroke-linejoin: round;
  animation: appear 0.5s 0.25s backwards;

  .edge { stroke: rgb(10 22 40 / 0.5); stroke-width: calc(var(--width) + 2.4px) }
  .line { stroke: var(--color); stroke-width: var(--width) }
  .head { fill: var(--color); stroke: rgb(10 22 40 / 0.6); stroke-width: 1.2 }

  &.faint { opacity: 0.25 }
  &:has(.travel) { --color: #13283c; --width: 11px }
  &:has(.travel) .head { fill: white; d: path("M10 0L-13 -12L-9 0L-13 12Z") }
}

/* The dashes travel the way that the change does, which may be against the arrow. */
.travel {
  stroke-width: 7;
  animation: travel 1.1s linear infinite;

  &[data-tone="fall"] { stroke: #ff9d57; stroke-dasharray: 15 13 }
  &[data-tone="rise"] { stroke: #6ff0b8; stroke-dasharray: 0 14 }
  &[data-way="to_food"] { animation-direction: reverse }
}

@keyframes travel { to { stroke-dashoffset: -28 } }
