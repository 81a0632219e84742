.sheet { margin: 0 }
.sheet > svg { display: block }
.mark { fill: none; stroke: #2b2233; stroke-width: 14 }
.cut { stroke-dasharray: 90 90 }
.staple { stroke-width: 45; stroke-linecap: round; opacity: 0.45 }
.sheet-label { font: 150px var(--font-sans); fill: #2b2233aa }

@media screen {
  .sheets {
    display: grid;
    grid-template-columns: repeat(auto-fill, minmax(min(20rem, 100%), 1fr));
    gap: 1.2rem 1.5rem;
    align-content: start;
  }
  .sheet > svg {
    width: 100%;
    height: auto;
    padding: 2.5%;
    background: white;
    box-shadow: 0 2px 8px #3b1d0a40;
  }
  figcaption {
    margin-top: 0.4rem;
    font-size: 0.9rem;
    color: var(--muted-foreground);
    text-align: center;
  }
  .mark:not(.staple) { stroke-width: 30 }
}

/* The drawing fits both A4 and Letter. It's centered, so its fold is the paper's own middle. */
@media print {
  .sheet {
    display: flex;
    align-items: center;
    justify-content: center;
    height: 100vh;
    overflow: hidden;
    break-inside: avoid;
  }
  .sheet + .sheet { break-before: page }
  .sheet > svg { width: 272mm; height: 200mm; max-width: 100%; max-height: 100% }
  figcaption { display: none }
}
