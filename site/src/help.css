.help { width: min(36rem, calc(100vw - 2rem)); }
.terms { display: grid; grid-template-columns: auto 1fr; align-items: baseline; gap: 0.5rem 1rem; }
dt { font-weight: 600; color: var(--foreground); }
dd { margin: 0; }
