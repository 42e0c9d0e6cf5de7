@import "stet/look";

@palette { color: #0f6b66; gray: warm }

:root {
  --font-heading: "Iowan Old Style", Charter, "Sitka Text", Georgia, serif;
  --font-code: ui-monospace, "SF Mono", Menlo, Consolas, monospace;
}

/* The deeper a report is placed, the stronger its color. */
.to-village { --depth: light-dark(#0f6b66, #5fd4c7) }
.to-district { --depth: light-dark(#56aaa0, #35948b) }
.to-province { --depth: light-dark(#a9d3cb, #2b5c58) }
.unplaced { --depth: light-dark(#e9a23b, #e0a04a) }

.depth::before {
  content: "";
  display: inline-block;
  width: 0.6rem;
  height: 0.6rem;
  margin-right: 0.35rem;
  border-radius: 2px;
  background: var(--depth);
}

body { background: var(--sidebar) }

.desk {
  display: grid;
  grid-template-columns: minmax(0, 1fr);
  align-content: start;
  gap: 1.25rem;
  width: 100%;
  max-width: 78rem;
  margin-inline: auto;
  padding: 1.25rem clamp(0.75rem, 3vw, 2rem) 3rem;
}

.screen-heading { display: flex; flex-wrap: wrap; align-items: center; gap: 0.75rem }
.screen-heading hgroup { flex: 1 1 20rem }
.screen-heading h1 { font-size: 1.5rem }

.two-panels { display: grid; grid-template-columns: 23rem minmax(0, 1fr); gap: 1.25rem; align-items: start }

@media (max-width: 52rem) {
  .two-panels { grid-template-columns: minmax(0, 1fr) }
}

.code { font-family: var(--font-code); font-size: 0.8rem; color: var(--muted-foreground) }

mark { padding: 0; border-radius: 2px; background: var(--warning-soft); color: var(--warning); box-shadow: 0 2px var(--warning-mark) }
