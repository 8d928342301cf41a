@import "stet/look";

/* The build works out the page's colors from this leaf green. */
@palette { color: #3f6f2f; gray: warm }

:root {
  --font-heading: "Iowan Old Style", "Palatino Linotype", Palatino, Charter, Georgia, serif;
}

.short-form { max-width: 30rem }
.field-pair { display: grid; grid-template-columns: 1fr 1fr; gap: 1rem; align-items: start }

.sign-in { width: 100%; max-width: 24rem; margin-inline: auto }
.signed-out { visibility: hidden }
.sign-in-again { width: 26rem; border: 0; background: none; box-shadow: none }
.sign-in-again[open] { display: grid; gap: 1rem }
.sign-in-again > .row { order: -1 }
.sign-in-again::backdrop { background: var(--background) }
fieldset[name=code] { display: contents }
.soils { --gap: 1.125rem }
.apart { margin-inline-end: auto }
.fruit-icon { flex: none; width: 2.5rem; height: 2.5rem }

/* Each part of a tree has the same color in the drawing and on the bench list. */
.top-wood { --wood: #8f6a3d }
.bridge-wood { --wood: #e08a1e }
.root-wood { --wood: color-mix(in srgb, #6b4a3a 55%, var(--foreground)) }

dialog.roomy { width: 50rem }
dialog h2:focus { outline: none }
.stack > p { margin-block: 0 }
.why-not { flex-basis: 100%; margin: 0 }

/* A drawing, with words next to it where there's room. */
.beside { display: grid; grid-template-columns: repeat(auto-fit, minmax(min(18rem, 100%), 1fr)); gap: 1.5rem; align-items: start }

/* A name can close its <bdi>, and turn the text that follows around, but only as far as the end of
   its box. The box also cuts off accents that are piled up to cover an address. */
bdi { display: inline-block; max-width: 100%; overflow: clip; overflow-wrap: anywhere; vertical-align: top }
bdi:has(+ .address) { color: var(--foreground) }

/* An address has a line and a look of its own, so that a name can't pass for one. */
.address { display: block; color: var(--muted-foreground); font-size: 0.9em; font-style: italic; overflow-wrap: anywhere }

/* This is raised above a link that covers its row. */
td .lot-link { position: relative; z-index: 1; font-size: 0.85em }

.steps { justify-content: end }

@media print { .screen-only { display: none } }
