.welcome {
  display: grid;
  grid-template-columns: repeat(auto-fit, minmax(min(20rem, 100%), 1fr));
  align-content: center;
  align-items: center;
  gap: 2rem 3rem;
  max-width: 62rem;
  min-height: 100dvh;
  margin-inline: auto;
  padding: 1.5rem;
}

.name { display: flex; align-items: center; gap: 0.5rem; color: var(--primary-text); font-weight: 600 }
h1 { margin: 0; font-size: 2.4rem; line-height: 1.1 }
.muted { font-size: 1.05rem }

/* On a phone, the form matters more than the picture. */
@media (width < 46rem) { .welcome :global(figure) { display: none } }
