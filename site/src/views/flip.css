.flip-through {
  display: grid;
  grid-template-columns: minmax(0, 1fr) 23rem;
  gap: 2rem;
  align-items: center;
}

.table-top { display: grid; justify-items: center; gap: 1rem }
.hint { color: var(--muted-foreground); text-align: center }

/* The border is the book's cover, and the shadows inside it are the edges of its pages. */
.open-book {
  position: relative;
  width: min(100%, max(30rem, (100dvh - 12rem) * 1.36));
  padding: 0.6rem 0.9rem;
  border-radius: 0.7rem;
  background: linear-gradient(90deg, #c8462f 49%, #8f2c1c 50%, #c8462f 51%);
  box-shadow: 0 1.2rem 2rem -0.8rem #3b1d0a80;
}

.strip {
  position: relative;
  display: grid;
  grid-template-columns: 1fr 1fr;
  perspective: 2200px;
  background: #fffaf0;
  box-shadow: 2px 0 #d9cdb8, -2px 0 #d9cdb8, 5px 0 #fffaf0, -5px 0 #fffaf0;
}

.strip:has(.leaf) { z-index: 1 }
.paper { display: block; width: 100%; height: auto }

.strip > button {
  position: relative;
  display: block;
  padding: 0;
  border: 0;
  border-radius: 0;
  color: #2b2233;
  cursor: pointer;
  outline-offset: -4px;
}

/* The gutter's shade, and the line of the cut. */
.strip > button::after { content: ""; position: absolute; inset: 0 }
.left-page::after { background: linear-gradient(270deg, #3b1d0a38, #3b1d0a0c 3%, transparent 9%) }
.right-page::after { background: linear-gradient(90deg, #3b1d0a48, #3b1d0a10 3%, transparent 9%) }
.strip:not(.strip-head) > button::after { border-top: 1px solid #2b223366 }

.strip > button > :global(svg:not(.paper)) {
  position: absolute;
  top: calc(50% - 1.1rem);
  z-index: 1;
  width: 2.2rem;
  height: 2.2rem;
  padding: 0.4rem;
  border-radius: 50%;
  background: white;
  box-shadow: 0 1px 5px #3b1d0a70;
  transition: scale 0.15s;
}

.left-page > :global(svg:not(.paper)) { left: -1.6rem }
.right-page > :global(svg:not(.paper)) { right: -1.6rem }
.strip > button:hover > :global(svg:not(.paper)) { scale: 1.18 }

.leaf {
  position: absolute;
  inset: 0 0 0 50%;
  transform-origin: left;
  transform-style: preserve-3d;
  pointer-events: none;
  animation: turn 600ms ease-in-out both;
}

.leaf.backward { animation-direction: reverse }
.leaf .paper {
  position: absolute;
  inset: 0;
  backface-visibility: hidden;
  box-shadow: 0 0 1rem #3b1d0a50;
}
.leaf .paper:last-child { transform: rotateY(180deg) }

@keyframes turn { to { transform: rotateY(-180deg) } }

@media (prefers-reduced-motion: reduce) {
  .leaf { animation-duration: 0s }
}

.beside { display: grid; gap: 1rem }
.caption { display: grid; gap: 0.4rem }
.count { margin: 0; color: var(--muted-foreground) }
.caption h2 { margin: 0; font: bold 2.9rem/1.2 var(--font-book); overflow-wrap: anywhere }

.caption span {
  text-decoration-line: underline;
  text-decoration-thickness: 0.13em;
  text-decoration-skip-ink: none;
  text-underline-offset: 0.2em;
}

.sentence { min-height: 4.2em; margin-top: 0.5rem; font: italic 1.25rem/1.4 var(--font-heading) }

.cover-button { display: flex; align-items: center; gap: 0.7rem }
.cover-button button { flex: none }
.cover-button small { line-height: 1.2 }

.part-row { display: grid; grid-template-columns: repeat(6, 1fr); gap: 0.3rem }
.part-row h3 {
  grid-column: 1 / -1;
  font: 600 0.9rem var(--font-sans);
  color: var(--muted-foreground);
}
.part-row button {
  display: block;
  padding: 0;
  border-radius: 0.5rem;
  overflow: hidden;
  cursor: pointer;
}
.part-row button[aria-pressed="true"] { box-shadow: 0 0 0 3px var(--primary) }
.part-row svg { display: block; width: 100%; height: auto }

@media (max-width: 56rem) {
  .flip-through { grid-template-columns: minmax(0, 1fr); gap: 1.2rem }
  .open-book { width: 100%; padding: 0.35rem 0.55rem }
  .caption h2 { font-size: 2.2rem }
  .sentence { min-height: 2.8em; font-size: 1.1rem }
  .strip > button > :global(svg:not(.paper)) { width: 1.6rem; height: 1.6rem; padding: 0.25rem }
  .left-page > :global(svg:not(.paper)) { left: -1.1rem }
  .right-page > :global(svg:not(.paper)) { right: -1.1rem }
}
