.trail {
  display: flex;
  align-items: center;
  gap: 4px 12px;
  min-height: 40px;

  > span { display: flex; align-items: center; gap: 5px }
  > button { flex: none }
}

ol { display: flex; flex: 1; flex-wrap: wrap; gap: 4px 0; margin: 0; padding: 0; list-style: none }
li { display: flex; align-items: center; margin: 0 }
li + li::before { content: ""; width: 18px; margin-inline: 3px; border-top: 3px dotted var(--input) }

/* Beside the panel there's only room for one row. The stops between its ends scroll behind them. */
@media screen and (min-width: 1001px) {
  .trail { contain: inline-size }
  ol { flex-wrap: nowrap; overflow-x: auto; scrollbar-width: thin; scroll-padding-inline: 49% }
  li { flex: none; max-width: 50%; padding-block: 3px }
  ol:has(> :nth-child(3)) li { max-width: 40% }
  li::before { flex: none }
  li:first-child, li:last-child { position: sticky; inset-inline: 0; z-index: 1; padding-inline: 3px; background: var(--background) }
  li button { min-width: 0 }
  li :global(b) { overflow: hidden; white-space: pre; text-overflow: ellipsis }
}

@media (max-width: 700px) {
  .trail { flex-wrap: wrap; justify-content: space-between }
  ol { order: 1; flex-basis: 100% }
}
