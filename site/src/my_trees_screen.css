/* A lot's trees are set in from the orders around it. */
.lot { display: block }
.lot > ul { margin-block: 0.5rem 0; padding-inline-start: 1rem; border-inline-start: 2px solid var(--border) }
