.about { flex: 1; min-width: 0; overflow-wrap: anywhere }
.about p { margin-block: 0.25rem 0 }
.about small { white-space: normal }
.basket { max-width: 44rem }
.basket > * { max-width: none }

/* A refusal comes as its field is left, which may be by a press. So it has room kept for it, or it
   would move the button from under that press. */
.basket li { position: relative; padding-bottom: 1.625rem }
@media (max-width: 40rem) { .basket li { padding-bottom: 2.5rem } }
