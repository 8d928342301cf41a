h2 { margin: 0.5rem 0 0 }
.diary { margin: 0; padding: 0; list-style: none }

.diary li {
  position: relative;
  margin: 0 0 0 0.3rem;
  padding: 0 0 1rem 1.125rem;
  border-inline-start: 2px solid var(--border);
}

.diary li:last-child { padding-bottom: 0; border-color: transparent }

.diary li::before {
  content: "";
  position: absolute;
  top: 0.3rem;
  inset-inline-start: calc(-0.3125rem - 1px);
  width: 0.625rem;
  height: 0.625rem;
  border-radius: 50%;
  background: var(--primary);
}

/* Otherwise a name with stacked accents could be drawn over the badge above it. */
.diary small { display: block; overflow: hidden; overflow-wrap: anywhere }

.renaming { overflow-wrap: anywhere }

.diary p {
  width: fit-content;
  margin: 0.375rem 0 0;
  padding: 0.5rem 0.75rem;
  border-radius: var(--radius);
  background: var(--muted);
  white-space: pre-wrap;
  overflow-wrap: anywhere;
}
