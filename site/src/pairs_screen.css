.charts { --gap: 2rem }
.chart { --gap: 0.75rem }

.tick {
  display: grid;
  place-items: center;
  width: 1.875rem;
  height: 1.875rem;
  border: 1px dashed var(--input);
  border-radius: 50%;
  color: transparent;
}

.tick:hover { color: var(--muted-foreground) }

.tick[aria-pressed=true] {
  border: 0;
  background: var(--primary);
  color: var(--primary-foreground);
}

/* The names stay in view while a wide chart is scrolled. */
.chart :global(tr > :first-child) { position: sticky; inset-inline-start: 0; background: var(--background) }
