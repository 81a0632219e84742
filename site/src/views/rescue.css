.unread { display: flex; flex-wrap: wrap; align-items: center; gap: 0.6rem 2rem; margin-bottom: 1.5rem }
.unread p { flex: 1 1 24rem; margin: 0 }
.unread strong { display: block }

@media print { .unread { display: none } }
