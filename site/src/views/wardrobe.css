.wardrobe, .hands { display: grid; grid-template-columns: repeat(2, minmax(0, 1fr)); gap: 0.4rem }
.hands { grid-column: 1 / -1 }
.wardrobe header {
  grid-column: 1 / -1;
  display: flex;
  align-items: center;
  justify-content: space-between;
}
.wardrobe h3 { margin: 0; font: 600 1rem var(--font-sans) }

.thing {
  display: grid;
  flex: none;
  place-items: center;
  width: 2.6rem;
  aspect-ratio: 1;
  border-radius: 0.5rem;
  color: #2b2233;
  font-size: 1.4rem;
}

/* There's no room for a select's arrow beside the longest name. */
.picker {
  justify-content: start;
  gap: 0.35rem;
  min-width: 0;
  height: auto;
  padding: 0.2rem;
  background-image: none;
  cursor: pointer;
}
.picker :is(small, b) { display: block; font-size: 0.8rem; line-height: 1.3; text-align: start }

.wardrobe :global(.picker-list [role="listbox"]) {
  display: grid;
  grid-auto-columns: min(5.8rem, 22vw);
  grid-auto-rows: max-content;
}

.choice { flex-direction: column; gap: 0.2rem; height: auto; padding: 0.35rem 0; font-size: 0.78rem }
.choice::after { display: none }
.choice:focus-visible { outline: 2px solid var(--foreground); outline-offset: -2px }
.choice .thing { width: 3rem }
.choice[aria-selected="true"] { font-weight: bold }
.choice[aria-selected="true"] .thing { box-shadow: 0 0 0 3px var(--primary) }
