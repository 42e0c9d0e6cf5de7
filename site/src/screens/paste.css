.welcome {
  display: grid;
  grid-template-columns: repeat(auto-fit, minmax(min(26rem, 100%), 1fr));
  gap: 2rem;
  align-items: center;
  padding-block: 1.5rem;
}

.welcome h1 { font-size: clamp(1.8rem, 3.4vw, 2.6rem); line-height: 1.12 }
.welcome p { max-width: 34rem; font-size: 1.05rem; color: var(--muted-foreground) }

.converging { display: flex; align-items: center; justify-content: center }
.converging ul { display: grid; justify-items: end; align-items: center; height: 12rem; margin: 0; padding: 0; list-style: none }
.converging svg { flex: 0 1 6rem; min-width: 1rem; height: 12rem }
.converging path { fill: none; stroke: var(--ring); stroke-width: 2; vector-effect: non-scaling-stroke }

.converging li {
  margin: 0;
  padding: 0.3rem 0.7rem;
  border-radius: var(--radius);
  background: var(--warning-soft);
  color: var(--warning);
  font: italic 1rem var(--font-heading);
  white-space: nowrap;
}

.official {
  display: grid;
  gap: 0.15rem;
  padding: 1rem 1.2rem;
  border-radius: calc(var(--radius) * 1.5);
  background: var(--primary);
}

.official > * { color: var(--primary-foreground) }
.official strong { font: 600 1.35rem var(--font-heading) }

.sources { display: grid; grid-template-columns: repeat(auto-fit, minmax(min(26rem, 100%), 1fr)); gap: 1.25rem }
.sources :global(.source) { min-width: 0; align-content: start }
.sources :global(.source > header hgroup) { flex: 1 1 10rem }
.sources :global(.drop-zone) { margin: 0; padding: 0 }
