header { display: grid; grid-template-columns: minmax(0, 1fr) 7rem; gap: 0.5rem; }
.title-row { display: flex; grid-column: 1 / -1; align-items: center; gap: 0.25rem; }
#song-title { flex: 1; scroll-margin-top: 1rem; min-width: 0; font: 1.3rem var(--font-heading); }
