.about { flex: 1; min-width: 0; overflow-wrap: anywhere }
.about p { margin-block: 0.25rem 0 }
.quantity { width: 4rem; text-align: end }
.about small { white-space: normal }
.basket { max-width: 44rem }
.basket > * { max-width: none }
.basket .row { flex: none; flex-wrap: nowrap }
