.caption { display: flex; align-items: center; justify-content: center; gap: 0.75rem; min-height: 2.2rem; margin-top: 0.25rem; }
p { margin: 0; }
button { flex: none; background: var(--background); }
