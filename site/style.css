@import "stet/look";

@palette { color: #17608a }

:root {
  /* The last fonts are those that have syllabics on Windows, Apple's systems, ChromeOS and Linux. */
  --font-sans: system-ui, "Segoe UI", Gadugi, Euphemia, "Euphemia UCAS",
    "Noto Sans Canadian Aboriginal", "DejaVu Sans", sans-serif;
  --font-heading: Charter, "Bitstream Charter", Cambria, Georgia, var(--font-sans);
  --font-size: 15px;
  --radius: 10px;
  --ink: #17242f;
}

/* What the class typed is shown with its own spaces, and wraps rather than run out of its box. */
.typed {
  white-space: pre-wrap;
  overflow-wrap: anywhere;
}

/* A living thing's round picture takes its color from where it lives. */
.portrait {
  flex: none;
  width: var(--portrait-size, 2.4rem);
  max-width: none;
  aspect-ratio: 1;
  border-radius: 50%;
  background: #bfe6ee;

  &[data-habitat="sky"] { background: #dcd9f6 }
  &[data-habitat="land"] { background: #e8e2b4 }
  &[data-habitat="ice"] { background: #cfe1f7 }
}
