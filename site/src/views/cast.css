.cast { display: flex; align-items: start; gap: 0.6rem; margin-bottom: 1rem }

/* The sortable list's rows lose their frames, and their handles sit on the pictures' corners. */
.cast :global(li) {
  position: relative;
  gap: 0;
  padding: 0;
  border: 0;
  background: none;
  box-shadow: none;
}
.cast :global([aria-label^="Move "]) {
  position: absolute;
  top: 0;
  left: 0;
  width: 24px;
  height: 28px;
  min-width: 0;
  min-height: 0;
  padding: 5px 8px 5px 4px;
  color: #2b223399;
}

.tile {
  display: grid;
  gap: 0.25rem;
  align-content: start;
  padding: 0;
  border-radius: 0.6rem;
  text-align: center;
  cursor: pointer;
}
.tile svg {
  display: block;
  width: 100%;
  height: auto;
  border-radius: 0.6rem;
  box-shadow: 0 1px 3px #3b1d0a40;
}
.tile span { overflow: hidden; text-overflow: ellipsis }
.tile[aria-pressed="true"] svg { box-shadow: 0 0 0 3px var(--primary) }
.tile[aria-pressed="true"] span { font-weight: bold }
.cast .tile { width: 4.9rem; font-size: 0.8rem }

.add {
  display: grid;
  flex: none;
  place-content: center;
  justify-items: center;
  gap: 0.3rem;
  width: 5.6rem;
  height: 7.2rem;
  padding: 0.4rem;
  border: 2px dashed currentColor;
  border-radius: 0.6rem;
  color: var(--primary-text);
  font-size: 0.9rem;
  font-weight: 600;
  text-align: center;
  white-space: normal;
  cursor: pointer;
}

.add:disabled { color: var(--muted-foreground); cursor: default }

.gallery { width: min(58rem, 100vw - 2rem); max-width: none }
.gallery header { display: flex; align-items: center; justify-content: space-between }
.gallery h2 { margin: 0; font: bold 1.6rem var(--font-book) }
.kinds { display: grid; grid-template-columns: repeat(6, minmax(0, 1fr)); gap: 0.9rem }
.kinds small { margin-top: -0.35rem; color: var(--muted-foreground) }

@media (max-width: 44rem) {
  .kinds { grid-template-columns: repeat(3, minmax(0, 1fr)) }
}
