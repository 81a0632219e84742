@media screen {
  .steps {
    display: grid;
    grid-template-columns: repeat(auto-fit, minmax(9.5rem, 1fr));
    gap: 1.2rem;
    margin: 0;
    padding: 0;
    list-style: none;
  }
}

.steps li { margin: 0; counter-increment: step }
.steps svg {
  display: block;
  width: 8rem;
  fill: none;
  stroke-linecap: round;
  stroke-linejoin: round;
}
.steps h3 { margin: 0.3rem 0 0.1rem; font: bold 1.2rem var(--font-book) }
.steps h3::before { content: counter(step) ". " }
.steps p { margin: 0; font-size: 0.93rem }

.paper { fill: white; stroke: #2b2233; stroke-width: 1.2 }
.back { fill: #e9dfcd }
.tinted { fill: #ffe0ae }
.action { stroke: #d9482f; stroke-width: 1.8 }
.dashed { stroke-dasharray: 3 4 }
