.toolbar { display: flex; align-items: center; gap: 0.75rem; padding: 0.45rem 0.75rem; border-bottom: 1px solid var(--border); }
h1 { display: flex; align-items: center; gap: 0.4rem; margin: 0; font-size: 1.45rem; color: var(--primary-text); }
p { margin: 0; overflow: hidden; color: var(--muted-foreground); text-overflow: ellipsis; white-space: nowrap; }
.buttons { display: flex; flex: none; align-items: center; gap: 0.25rem; margin-inline-start: auto; }
