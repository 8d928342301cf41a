/* On a phone the buttons go under an address, and don't squeeze it onto several lines. */
.list > li > div { flex-basis: 16rem }
