.two-panels > .empty { align-self: stretch; align-content: center }

#asked { outline: none }

.queue { padding: 0.5rem }
.queue :global([role="tablist"]) { margin-inline: 0.6rem }
.queue :global([role="tabpanel"]) { padding: 0.5rem 0 0 }

.names { max-height: max(20rem, 100dvh - 22rem); margin: 0; padding: 0; overflow: auto; list-style: none }
.names li { margin: 0 }

.name-row {
  display: grid;
  grid-template-columns: auto minmax(0, 1fr) auto;
  align-items: center;
  gap: 0.7rem;
  width: 100%;
  padding: 0.45rem 0.6rem;
  border-radius: var(--radius);
  outline-offset: -2px;
  text-align: start;
  overflow-wrap: anywhere;
}

.name-row:hover { background: var(--muted) }
.name-row[aria-current] { background: var(--selected) }
.name-row small { display: block }
.name-row small, .name-row .number { color: var(--muted-foreground) }
.name-row :global(svg) { color: var(--primary-text) }
.name-row.is-open :global(svg) { color: var(--warning-mark) }
.name-row.is-open bdi { font-weight: 600 }

@media (max-width: 52rem) {
  .queue { order: 1 }
}
