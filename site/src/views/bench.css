.bench { display: grid; gap: 0.7rem; justify-items: center }
.bench > svg {
  display: block;
  width: 100%;
  height: auto;
  border-radius: 0.7rem;
  box-shadow: 0 0.5rem 1.2rem -0.5rem #3b1d0a80;
}

.cut { stroke: #2b2233; stroke-width: 18; stroke-dasharray: 120 90; opacity: 0.6 }
.untucked { fill: #d6146c; opacity: 0.2 }
.unbent {
  fill: none;
  stroke: #ff4f9f;
  stroke-width: 40;
  stroke-linecap: round;
  stroke-dasharray: 1 85;
}
.join { fill: #d6146c; stroke: white; stroke-width: 35 }
.measure {
  font: bold 270px var(--font-sans);
  fill: #b00f58;
  stroke: white;
  stroke-width: 60;
  stroke-linejoin: round;
  paint-order: stroke;
}

.fitting h3 { margin: 0 0 0.3rem; font: 600 1rem var(--font-sans) }
.fitting ul { margin: 0; padding-left: 1.1rem; font-size: 0.92rem; color: var(--muted-foreground) }
.fitting li { margin: 0.15rem 0 }
