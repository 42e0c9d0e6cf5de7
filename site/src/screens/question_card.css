.question { max-width: none; --gap: 0.9rem }
.question h2 { font: 400 1.7rem/1.25 var(--font-heading); overflow-wrap: anywhere; outline: none }
.written { padding-inline: 0.3rem; border-radius: 4px; background: var(--warning-soft); color: var(--warning); font-style: italic }

.narrowing { display: flex; flex-wrap: wrap; margin: 0; padding: 0; list-style: none; font-size: 0.82rem; color: var(--muted-foreground) }
.narrowing li { margin: 0 }
.narrowing li + li::before { content: "›"; margin-inline: 0.6rem }
.narrowing li:last-child { color: var(--primary-text); font-weight: 600 }

.options { display: grid; gap: 0.4rem }

.option {
  display: flex;
  align-items: center;
  gap: 0.8rem;
  width: 100%;
  padding: 0.5rem 0.8rem;
  border: 1px solid var(--border);
  border-radius: var(--radius);
  font-weight: 400;
  cursor: pointer;
}

.option:hover { background: var(--muted) }
.option:has(:checked) { border-color: var(--ring); background: var(--selected) }
.option input { flex: none; margin: 0 }
.option input + span { display: flex; flex: 1; flex-wrap: wrap; align-items: baseline; gap: 0 0.75rem }
.option strong { font: 600 1.15rem var(--font-heading) }
.option small { color: var(--muted-foreground) }
.option .support { flex-basis: 100%; color: var(--primary-text) }

.likeness { font-size: 0.82rem; font-weight: 600; color: var(--primary-text) }
.likeness.is-faint { font-weight: 400; color: var(--muted-foreground) }

.question select { width: auto; max-width: 100% }
.question :global([role="combobox"]) { width: 100%; max-width: none }

.written-rows {
  max-height: 9rem;
  margin: 0;
  padding: 0.7rem 0 0;
  overflow: auto;
  border-top: 1px solid var(--border);
  list-style: none;
  font-size: 0.82rem;
  color: var(--muted-foreground);
}

.written-rows li { display: flex; align-items: baseline; gap: 0.7rem; margin: 0; padding-block: 0.15rem }
.written-rows span { flex: 1 }
.written-rows b { flex: 0 0 auto; min-width: 3.2rem; max-width: 40%; overflow-wrap: anywhere; font-weight: 600 }
