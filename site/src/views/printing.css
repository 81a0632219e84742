@media screen {
  .printing {
    display: grid;
    grid-template-columns: 21rem minmax(0, 1fr);
    gap: 2rem;
    align-items: start;
  }
  .settings {
    position: sticky;
    top: 1rem;
    display: grid;
    gap: 1.1rem;
    padding: 1.2rem;
    border-radius: var(--radius);
    background: var(--card);
    box-shadow: 0 1px 3px #3b1d0a30;
  }
  .settings > button { min-height: 2.8rem; font-size: 1.1rem }
  .cover-creature { display: flex; flex-wrap: wrap; align-items: end; gap: 0.5rem }
  .cover-creature p { margin: 0 auto 0 0 }
  .cover-creature b { display: block; font: bold 1.4rem var(--font-book); overflow-wrap: anywhere }
  .preview { display: grid; gap: 1.5rem }
}

@media screen and (max-width: 56rem) {
  .printing { grid-template-columns: minmax(0, 1fr) }
  .settings { position: static }
}
