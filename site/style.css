@import "stet/look";

@palette { color: #c8462f; gray: warm }

:root {
  --font-book: Georgia, "Liberation Serif", "Times New Roman", serif;
  --font-heading: var(--font-book);
  --font-size: 16px;
  --radius: 0.7rem;
  --table: light-dark(#fbf3e4, #2e2724);
}

html, body { background: var(--table) }

.app { max-width: 84rem; margin: 0 auto; padding: 0 2rem 2rem }
.masthead {
  display: flex;
  flex-wrap: wrap;
  align-items: center;
  gap: 0.5rem 2rem;
  padding: 1rem 0 1.5rem;
}
.masthead .heading { margin-right: auto }
.masthead h1 { margin: 0 0 0.4rem; font-size: 1.7rem }

.masthead [role="tablist"] {
  gap: 0.2rem;
  margin: 0;
  padding: 0.25rem;
  border: 0;
  border-radius: 2rem;
  background: var(--card);
  box-shadow: 0 1px 3px #3b1d0a30;
}
.masthead [role="tab"] {
  margin: 0;
  padding: 0.45rem 1.1rem;
  border: 0;
  border-radius: 2rem;
  color: var(--foreground);
  font-weight: 600;
  box-shadow: none;
}
.masthead [role="tab"][aria-selected="true"] { background: var(--foreground); color: var(--card) }

.syllable { font-weight: bold }
.story { font-style: italic; fill: #2b2233 }

/* For coloring in, only what's drawn in ink keeps its fill. */
.outlines .tint { fill: none }
.outlines .drawing path:not(.inked, .line) { fill: white }
.outlines :is(.syllable, .title) {
  fill: white;
  stroke: #2b2233;
  stroke-width: 50;
  stroke-linejoin: round;
  paint-order: stroke;
}

@media screen and (max-width: 56rem) {
  .app { padding: 0 1rem 2rem }
  .masthead { padding-bottom: 1rem }
  .masthead h1 { font-size: 1.35rem }
  .masthead [role="tablist"] { width: 100% }
  .masthead [role="tab"] {
    flex: auto;
    justify-content: center;
    padding-inline: 0.5rem;
    font-size: 0.85rem;
  }
  .undo { order: 1 }
}

@page { size: landscape; margin: 0 }

@media print {
  html, body { margin: 0; padding: 0; background: none }
  .app, .app main, .app [role="tabpanel"] { max-width: none; margin: 0; padding: 0 }
  .screen-only { display: none }
}
