.page { max-width: 1900px; margin-inline: auto; padding: 0 16px 12px }

header { display: flex; flex-wrap: wrap; align-items: center; gap: 8px 24px; padding-block: 10px }

h1 {
  margin: 0;
  font-size: 1.45rem;

  span { color: var(--primary-text) }
}

main :global([role="tabpanel"]) { padding: 0 }

/* The picture is as large as it can be while it fits the window's height. */
.workspace {
  display: grid;
  grid-template-columns: minmax(0, max(640px, (100dvh - 178px) * 1200 / 760)) minmax(420px, 1fr);
  gap: 18px;
  align-items: start;
}

.picture { display: grid; gap: 8px }

aside {
  max-height: calc(100dvh - 72px);
  padding: 16px;
  overflow-y: auto;
  border: 1px solid var(--border);
  border-radius: 14px;
  background: var(--card);
  outline: none;
}

@media print, (max-width: 1000px) {
  aside { max-height: none }
  .workspace { grid-template-columns: minmax(0, 1fr) }
}

@media (max-width: 700px) {
  .page { padding-inline: 12px }
}
