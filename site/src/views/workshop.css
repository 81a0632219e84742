.workshop {
  display: grid;
  grid-template-columns: minmax(0, 22rem) minmax(0, 1fr) 18rem;
  grid-template-areas: "picture parts identity";
  gap: 1.5rem;
  align-items: start;
}

.picture { grid-area: picture }
.parts { grid-area: parts; display: grid; gap: 0.7rem }
.identity { grid-area: identity; display: grid; gap: 1.1rem }

.part {
  display: grid;
  grid-template-columns: repeat(3, minmax(0, 1fr));
  gap: 0.8rem 1.4rem;
  padding: 1rem 1.2rem;
  border-radius: var(--radius);
  background: var(--card);
  box-shadow: 0 1px 3px #3b1d0a30;
}

.dial { gap: 0.1rem; font-weight: 600 }
.dial input { width: 100%; min-width: 0 }
.dial small { display: flex; justify-content: space-between; gap: 0.3rem; font-weight: normal }

.words { grid-column: 1 / -1; display: flex; align-items: center; gap: 0.8rem; font-weight: 600 }
.words :global(input) { flex: 1; min-width: 0; font: italic 1.1rem var(--font-book) }

.coats { display: grid; grid-template-columns: repeat(5, 2.4rem); gap: 0.5rem 0.7rem }
.coats h3 { grid-column: 1 / -1; margin: 0; font: 600 1rem var(--font-sans) }
.coats button { height: 2.4rem; border-radius: 50%; cursor: pointer }
.coats button[aria-pressed="true"] {
  box-shadow: 0 0 0 3px var(--table), 0 0 0 5px var(--foreground);
}

@media (max-width: 70rem) {
  .workshop {
    grid-template-columns: minmax(0, 2fr) minmax(0, 3fr);
    grid-template-areas: "picture parts" "picture identity";
  }

  /* The picture stays in sight while its dials scroll past. */
  .picture { position: sticky; top: 0.5rem; z-index: 1 }
}

@media (max-width: 44rem) {
  .workshop { display: flex; flex-direction: column; align-items: stretch; gap: 0.8rem }
  .picture { top: 0; margin: 0 -1rem; padding: 0.5rem; background: var(--table) }
  .picture :global(.bench > svg) { width: auto; height: 38dvh }
  .part { gap: 0.8rem; padding: 0.8rem }
  .dial small { font-size: 0.72rem }
}
