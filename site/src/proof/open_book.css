.open-book { display: grid; gap: 0.5rem; padding: 1.25rem 1.25rem 0.5rem; background: var(--desk); }
.spread { display: grid; grid-template-columns: 1fr 1fr; }
.leaf { position: relative; box-shadow: 0 6px 18px rgb(0 0 0 / 0.3); }
.leaf.absent { visibility: hidden; }

/* The paper darkens toward the spine. */
.leaf::after { content: ""; position: absolute; inset: 0; pointer-events: none; }
.left::after { background: linear-gradient(to left, rgb(60 40 0 / 0.16), transparent 7%); }
.right::after { background: linear-gradient(to right, rgb(60 40 0 / 0.1), transparent 5%); }

.turner { display: grid; grid-template-columns: auto minmax(0, 1fr) auto; align-items: center; }
