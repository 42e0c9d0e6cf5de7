.ledger { display: flex; flex-wrap: wrap; justify-content: space-between; align-items: end; gap: 0.6rem 1rem }
.ledger dl { display: flex; gap: clamp(0.9rem, 3.4vw, 3rem); margin: 0 }
.ledger dl div { position: relative; display: flex; flex-direction: column-reverse; justify-content: start }
.ledger dt { margin: 0; font-size: 0.8rem; font-weight: 400; color: var(--muted-foreground) }
.ledger dd { margin: 0; font-size: clamp(1rem, 3vw, 1.5rem); font-weight: 650; font-variant-numeric: tabular-nums }
.ledger small { color: var(--warning) }

.refusal { overflow-wrap: anywhere }

/* The figures read as a sum. */
.ledger div + div dd::before {
  content: "+";
  position: absolute;
  right: 100%;
  width: clamp(0.9rem, 3.4vw, 3rem);
  text-align: center;
  font-weight: 300;
  color: var(--muted-foreground);
}

.ledger .reported + div dd::before { content: "=" }

@media (max-width: 40rem) {
  .ledger dl { flex-wrap: wrap; row-gap: 0.4rem }
  .ledger dt { width: min-content; min-width: 100%; border-top: 3px solid var(--depth, transparent); font-size: 0.72rem; line-height: 1.3 }
  .ledger dt::before { content: none }
}

.bar { display: flex; width: 100%; height: 0.75rem; overflow: hidden; border-radius: 4px }
.bar span { background: var(--depth) }

@media (prefers-reduced-motion: no-preference) {
  .bar span { transition: width 0.5s ease }
}
