fieldset { min-width: 0; max-width: none; margin-block-start: 1.5rem }
legend { font-size: 1rem; font-weight: 600 }
.choices { display: grid; grid-template-columns: repeat(auto-fit, minmax(9.5rem, 1fr)); gap: 0.625rem }

.choice {
  position: relative;
  display: flex;
  align-items: center;
  gap: 0.75rem;
  padding: 0.625rem 0.75rem;
  border: 1px solid var(--border);
  border-radius: var(--radius);
  background: var(--card);
  cursor: pointer;
}

.choice:hover { border-color: var(--primary) }

.choice:has(:checked) {
  border-color: var(--primary);
  background: color-mix(in srgb, var(--primary) 10%, var(--card));
  box-shadow: 0 0 0 1px var(--primary);
}

.choice:has(:focus-visible) { outline: 2px solid var(--ring); outline-offset: 3px }

/* The radio button is invisible, and covers its whole card. */
.choice input { position: absolute; inset: 0; width: 100%; height: 100%; margin: 0; opacity: 0; cursor: pointer }
.choice small { display: block; color: var(--muted-foreground); font-weight: 400 }
.swatch { flex: none; width: 1.75rem; height: 1.75rem; border-radius: 50% }
.silhouette { flex: none; width: 2.25rem; height: 3rem }

@media (width < 40rem) {
  .choices:has(.swatch) { grid-template-columns: repeat(auto-fit, minmax(6rem, 1fr)) }
  .choice:has(.swatch) small { display: none }
}
