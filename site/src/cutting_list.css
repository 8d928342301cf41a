.cutting-list { display: grid; grid-template-columns: repeat(auto-fit, minmax(13rem, 1fr)); gap: 1rem }
.pile { padding: 0.875rem 1rem; border-inline-start: 5px solid var(--wood) }
h2 { margin: 0 0 0.375rem; color: var(--muted-foreground); font-size: 0.875rem }
ul { columns: 9rem; margin: 0; padding: 0; list-style: none }
li, p { margin: 0; padding-block: 0.125rem; break-inside: avoid }
