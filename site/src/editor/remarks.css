.remark { display: grid; grid-template-columns: auto 1fr auto; align-items: center; gap: 0.5rem; padding: 0.5rem 0.6rem; border: 1px solid; border-radius: var(--radius); color: var(--awkward); }
.advice { color: var(--good); }
p { margin: 0; color: var(--foreground); }

/* However many there are, they leave room for the lines. */
.remarks { display: grid; gap: 0.5rem; max-height: 20dvh; overflow-y: auto; scrollbar-width: thin; }
