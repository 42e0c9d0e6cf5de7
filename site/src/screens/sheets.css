.whole-card { display: grid; grid-template-columns: minmax(0, 1fr) }
.source-reports { overflow-wrap: anywhere }

/* The tabs are a list with a line for each sheet, so that twenty can be read down at a glance. */
.sheets { display: grid; grid-template-columns: minmax(0, 1fr); gap: 0; overflow: visible; border: 0; box-shadow: none }

.sheets :global([role="tab"]) {
  display: grid;
  grid-template-columns: minmax(0, 1fr) 1rem;
  gap: 0.5rem;
  height: auto;
  min-height: 1.9rem;
  margin: 0;
  padding: 0.25rem 0.5rem;
  border: 0;
  border-bottom: 1px solid var(--border);
  border-radius: 0;
  box-shadow: none;
  color: var(--foreground);
  text-align: start;
  white-space: normal;
}

.sheets :global([role="tab"]:hover) { background: var(--muted) }
.sheets :global([role="tab"][aria-selected="true"]) { background: var(--selected) }
.sheets small { font-weight: 400; font-variant-numeric: tabular-nums; color: var(--muted-foreground) }
.summary { display: flex; flex-wrap: wrap; justify-content: space-between; align-items: baseline; gap: 0 0.5rem }
.warned { display: flex; color: var(--warning) }
.grand-total { justify-content: space-between; row-gap: 0 }

.sheet { padding-top: 0.5rem }
.sheet h3 { flex: 1 1 6rem; margin: 0; outline: none }
.sheet header .row { --gap: 0.25rem }
