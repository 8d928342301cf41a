.row { flex: none; flex-wrap: nowrap }
.quantity { width: 4rem; text-align: end }

/* This goes in the room that basket_screen.css keeps at the foot of each line. */
.refusal { position: absolute; inset: auto 0 0.25rem auto; margin: 0; font-size: 0.875em; text-align: end }
