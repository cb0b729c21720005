.contents { display: flex; flex-direction: column; gap: 0.6rem; height: 100%; padding: 1rem 0.75rem 0; }
h2 { margin: 0; font-size: 1.1rem; }

/* The songs scroll by themselves, so what's under them stays in reach. In a very low window, the pane scrolls too. */
.songs { min-height: 8rem; margin: -0.25rem -0.75rem; padding: 0.25rem 0.75rem; overflow-y: auto; scroll-padding: 0.75rem; scrollbar-width: thin; }
.add { flex: none; }

.song { display: grid; grid-template-columns: minmax(0, 1fr); flex: 1; gap: 0.15rem; width: 100%; min-width: 0; padding: 0.3rem 0; text-align: start; }
.name { font-weight: 600; overflow-wrap: anywhere; }
.song[aria-current="true"] .name { color: var(--primary-text); }
small { display: flex; flex-wrap: wrap; align-items: center; gap: 0.4rem; color: var(--muted-foreground); }

.contents :global(li:has(.song[aria-current="true"])) { border-color: var(--primary); background: var(--chosen); }

.format { display: grid; gap: 0.6rem; margin-top: auto; padding-block: 1rem; }
