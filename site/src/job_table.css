.note { display: block; max-width: 22rem; color: var(--muted-foreground); font-size: 0.85em; overflow-wrap: anywhere }
.order { --gap: 0.5rem; flex-wrap: nowrap }
.order .link { font-size: 0.85em }
.mark { padding-block: 0.25rem }

/* On paper there's a box to tick with a pencil. */
@media print {
  .mark::after { content: ""; display: block; width: 1.25rem; height: 1.25rem; margin-inline-start: auto; border: 1px solid }
}
