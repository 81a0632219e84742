.naming { display: grid; grid-template-columns: minmax(0, 1fr) auto; gap: 0.4rem }
.naming label { grid-column: 1 / -1; font-weight: 600 }
.naming > small { grid-column: 1 / -1 }
.naming p {
  grid-column: 1 / -1;
  display: flex;
  flex-wrap: wrap;
  align-items: center;
  min-height: 2.4rem;
  margin: 0;
}
.naming span { padding: 0 0.6rem; font: bold 1.5rem/1.4 var(--font-book) }
.naming span + span { border-left: 2px dashed var(--primary) }
