.note { display: block; max-width: 22rem; color: var(--muted-foreground); font-size: 0.85em; overflow-wrap: anywhere }
