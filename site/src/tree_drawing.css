.tree {
  display: grid;
  grid-template-columns: minmax(0, 15rem) minmax(6.5rem, auto);
  justify-content: center;
  align-items: end;
  gap: 1rem;
  margin: 0;
  padding: 1.25rem;
  border-radius: var(--radius);
  background: color-mix(in srgb, #7fae5a 14%, var(--card));
}

svg { width: 100%; height: auto }
svg .top-wood, svg .bridge-wood, svg .root-wood { fill: none; stroke: var(--wood) }
.twig { stroke-linecap: round }
.missing { opacity: 0.25 }
.person { fill: var(--muted-foreground); opacity: 0.35 }

dl { display: grid; grid-template-columns: 1fr; gap: 0.75rem; margin: 0 0 1rem }
dl > div { display: block; padding-inline-start: 0.625rem; border-inline-start: 5px solid var(--wood) }
dt { color: var(--muted-foreground); font-size: 0.8rem }
dd { margin: 0; color: var(--foreground); font-weight: 600; overflow-wrap: anywhere }
