small { display: block; font-weight: 400; color: var(--muted-foreground) }
.actions { display: flex; justify-content: end; gap: 0.9rem }
