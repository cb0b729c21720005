.fields { display: grid; grid-template-columns: repeat(2, minmax(0, 1fr)); align-items: center; gap: 0.5rem; padding: 0.35rem 0 0.5rem; }
.across { grid-column: 1 / -1; }
.delete { grid-column: 2; justify-self: end; }
