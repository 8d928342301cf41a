.note { display: block; max-width: 22rem; color: var(--muted-foreground); font-size: 0.85em; overflow-wrap: anywhere }
.mark { padding-block: 0.25rem }

/* The number is plain text in its cell, so it lines up as its heading does. */
.order input { float: inline-start; margin-block: 0.125rem 0; margin-inline-end: 0.5rem }
.order .link { margin-inline-start: 0.5rem; font-size: 0.85em }

/* On paper there's a box to tick with a pencil. */
@media print {
  .mark::after { content: ""; display: block; width: 1.25rem; height: 1.25rem; margin-inline-start: auto; border: 1px solid }
}
