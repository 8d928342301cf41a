.progress { display: grid; grid-template-columns: repeat(4, 1fr); max-width: none; margin-block: 1.5rem; padding: 0; list-style: none }

.progress li {
  position: relative;
  display: grid;
  justify-items: center;
  align-content: start;
  gap: 0.375rem;
  margin: 0;
  color: var(--muted-foreground);
  text-align: center;
}

/* The line from the step before. */
.progress li + li::before {
  content: "";
  position: absolute;
  top: 0.875rem;
  inset-inline: calc(-50% + 1.25rem) calc(50% + 1.25rem);
  border-top: 2px solid var(--border);
}

.dot {
  display: grid;
  place-items: center;
  width: 1.875rem;
  height: 1.875rem;
  border: 2px solid var(--border);
  border-radius: 50%;
  color: transparent;
}

.progress li + li.done::before { border-color: var(--primary) }
.done .dot { border-color: var(--primary); background: var(--primary); color: var(--primary-foreground) }
.progress [aria-current] { color: var(--foreground); font-weight: 600 }

/* With no button in it, this would still leave a gap. */
.cancels:not(:has(*)) { display: none }
