.trail {
  display: flex;
  align-items: center;
  gap: 4px 12px;
  min-height: 40px;

  > span { display: flex; align-items: center; gap: 5px }
  > button { flex: none }
}

ol { display: flex; flex: 1; flex-wrap: wrap; gap: 4px 0; margin: 0; padding: 0; list-style: none }
li { display: flex; align-items: center; margin: 0 }
li + li::before { content: ""; width: 18px; margin-inline: 3px; border-top: 3px dotted var(--input) }

@media (max-width: 700px) {
  .trail { flex-wrap: wrap; justify-content: space-between }
  ol { order: 1; flex-basis: 100% }
}
