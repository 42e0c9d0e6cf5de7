/* The tabs are a list with a line for each sheet, so that twenty can be read down at a glance. */
.sheets { display: grid; grid-template-columns: minmax(0, 1fr); gap: 0; overflow: visible; border: 0; box-shadow: none }

.sheets :global([role="tab"]) {
  display: grid;
  grid-template-columns: minmax(0, 1fr) auto 1rem;
  gap: 0.5rem;
  height: auto;
  min-height: 1.9rem;
  margin: 0;
  padding: 0.2rem 0.5rem;
  border: 0;
  border-radius: var(--radius);
  box-shadow: none;
  color: var(--foreground);
  text-align: start;
  white-space: normal;
}

.sheets :global([role="tab"]:hover) { background: var(--muted) }
.sheets :global([role="tab"][aria-selected="true"]) { background: var(--selected) }
.sheets small { font-weight: 400; font-variant-numeric: tabular-nums; color: var(--muted-foreground) }
.sheet-name { justify-self: start; overflow-wrap: anywhere }
.warned { display: flex; color: var(--warning) }

.sheet { padding-top: 0.9rem; border-top: 1px solid var(--border) }
.sheet h3 { flex: 1 1 6rem; margin: 0; outline: none }
.sheet header .row { --gap: 0.25rem }
.source-reports { overflow-wrap: anywhere }
