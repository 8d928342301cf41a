.offers {
  display: grid;
  grid-template-columns: repeat(auto-fill, minmax(16rem, 1fr));
  gap: 1rem;
  padding: 0;
  list-style: none;
}

/* Without this the page would shrink at each pick, and scroll the choices from under the pointer. */
.room-for-offers { height: 100vh }

.offer { display: flex; flex-direction: column; gap: 0.625rem; margin: 0; padding: 1rem }
.heading { display: flex; align-items: center; gap: 0.75rem }
h3 { font-family: var(--font-heading); font-size: 1.2rem; overflow-wrap: anywhere }
.about { flex: 1; color: var(--muted-foreground); overflow-wrap: anywhere }

.answer {
  display: flex;
  flex-wrap: wrap;
  align-items: center;
  gap: 0.5rem;
  padding-top: 0.75rem;
  border-top: 1px solid var(--border);
}

.answer p { flex: 1 }
h3, p { margin: 0 }
.unavailable { border-style: dashed; background: none; box-shadow: none }
.unavailable .heading { filter: grayscale(0.9); opacity: 0.8 }
