@import "stet/look";

@palette { color: #17608a }

:root {
  /* The last fonts are those that have syllabics on Windows, Apple's systems, ChromeOS and Linux. */
  --font-sans: system-ui, "Segoe UI", Gadugi, Euphemia, "Euphemia UCAS",
    "Noto Sans Canadian Aboriginal", "DejaVu Sans", sans-serif;
  --font-heading: Charter, "Bitstream Charter", Cambria, Georgia, var(--font-sans);
  --font-size: 15px;
  --radius: 10px;
  --ink: #17242f;
}

/* What the class typed is shown with its own spaces, and wraps rather than run out of its box. */
.typed {
  white-space: pre-wrap;
  overflow-wrap: anywhere;
}

/* A living thing's round picture takes its color from where it lives. */
.portrait {
  flex: none;
  width: var(--portrait-size, 2.4rem);
  max-width: none;
  aspect-ratio: 1;
  border-radius: 50%;
  background: #bfe6ee;

  &[data-habitat="sky"] { background: #dcd9f6 }
  &[data-habitat="land"] { background: #e8e2b4 }
  &[data-habitat="ice"] { background: #cfe1f7 }
}

/* Each verdict has a color, for its mark, its words and its background. */
[data-tone] {
  --tone-text: light-dark(var(--tone), color-mix(in srgb, var(--tone) 45%, white));
  --tone-wash: color-mix(in srgb, var(--tone) 12%, transparent);
}

[data-tone="rise"] { --tone: #0b7350 }
[data-tone="fall"] { --tone: #b4430b }
[data-tone="uncertain"] { --tone: #7a3cc2 }
[data-tone="no_route"] { --tone: #5d6975 }

/* A button with a portrait and a name. */
button.pill {
  --portrait-size: 1.9rem;
  display: flex;
  flex: 0 1 auto;
  align-items: center;
  gap: 6px;
  width: auto;
  padding: 2px 10px 2px 2px;
  border: 1px solid var(--border);
  border-radius: 99px;
  background: var(--card);
  color: var(--foreground);
  font-size: 0.85rem;

  &:hover, &[aria-current="true"] { border-color: var(--primary); background: var(--accent) }
}

@keyframes appear { from { opacity: 0 } }

@media (prefers-reduced-motion: reduce) {
  .stage * { animation: none !important; transition: none !important }
}

@media print {
  .stage, .stage *, .mark, .portrait, [data-tone], [aria-pressed] { print-color-adjust: exact }
  .toolbar, [role="tablist"], button.ghost { display: none }
}
