.song-editor { display: flex; flex-direction: column; gap: 0.75rem; min-height: 100%; padding: 0.75rem 0.75rem 0; }

footer {
  position: sticky;
  bottom: 0;
  z-index: 1;
  display: grid;
  gap: 0.5rem;
  margin: auto -0.75rem 0;
  padding: 0.5rem 0.75rem;
  border-top: 1px solid var(--border);
  background: var(--background);
}

/* A long order scrolls by itself, so that it doesn't cover the lines. */
.order { max-height: 3lh; margin: 0; overflow-y: auto; scrollbar-width: thin; }
.add-buttons { display: flex; align-items: center; gap: 0.35rem; }
.add-buttons small { flex: 1; color: var(--muted-foreground); }

.blocks { gap: 0.2rem; }
.blocks :global(li) { position: relative; align-items: start; padding-block: 0.1rem; }
.blocks :global(li:has(.page-start)) { margin-top: 1.6rem; }
.blocks :global(li:has(.chosen)) { border-color: var(--primary); background: var(--chosen); }

/* A line that's opened is scrolled clear of the footer, which remarks make taller. */
.song-editor:has(:global(.remarks)) :global(.block-row) { scroll-margin-bottom: calc(20dvh + 9rem); }
