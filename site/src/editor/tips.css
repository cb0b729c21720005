.tip { display: grid; grid-template-columns: auto 1fr auto; align-items: center; gap: 0.5rem; padding: 0.5rem 0.6rem; border: 1px solid; border-radius: var(--radius); color: var(--awkward); }
.advice { color: var(--good); }
p { margin: 0; color: var(--foreground); }
