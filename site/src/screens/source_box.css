textarea, pre {
  width: 100%;
  height: 13rem;
  margin: 0;
  overflow: auto;
  field-sizing: fixed;
  font: 0.78rem/1.6 var(--font-code);
}

.column-picker { display: grid; grid-template-columns: repeat(auto-fill, minmax(7.5rem, 1fr)); gap: 0.5rem }
.column-picker label { gap: 0.15rem; font-size: 0.78rem; color: var(--muted-foreground) }
.column-picker select { width: 100%; min-width: 0; font-size: 0.82rem }
