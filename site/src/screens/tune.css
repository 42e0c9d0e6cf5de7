.suggestion {
  display: grid;
  grid-template-columns: auto minmax(0, 1fr) auto;
  align-items: center;
  gap: 0.75rem;
  padding: 0.6rem 1rem;
  border-radius: var(--radius);
  background: var(--selected);
}

.suggestion p { margin: 0 }
.suggestion button { background: var(--card) }
.suggestion strong, .suggestion :global(svg) { color: var(--primary-text) }
