text { font-family: var(--font-book) }
