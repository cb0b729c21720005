.song-editor { display: flex; flex-direction: column; gap: 0.75rem; min-height: 100%; padding: 0.75rem 0.75rem 0; }

header { display: grid; grid-template-columns: minmax(0, 1fr) 7rem; gap: 0.5rem; }
.title-row { display: flex; grid-column: 1 / -1; align-items: center; gap: 0.25rem; }
#song-title { flex: 1; min-width: 0; font: 1.3rem var(--font-heading); }
