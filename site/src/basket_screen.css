.about { flex: 1; min-width: 0; overflow-wrap: anywhere }
.about p { margin-block: 0.25rem 0 }
.quantity { width: 4rem; text-align: end }
.basket .row { flex-wrap: nowrap }
