.strip { display: flex; justify-content: safe center; margin: 0; padding: 5px 5px 8px; overflow-x: auto; list-style: none; scrollbar-width: thin; }
li { display: flex; flex: none; align-items: center; gap: 3px; margin: 0; }
button { display: flex; gap: 1px; width: 46px; min-height: 0; padding: 0; border-radius: 1px; }
button[aria-current="true"] { outline: 2px solid var(--primary); outline-offset: 1px; }
svg { flex: 1; width: 0; height: auto; background: #fffdf6; box-shadow: 0 1px 2px rgb(0 0 0 / 0.3); }
svg.absent { visibility: hidden; }
rect { fill: #cfc9bb; }
rect.belt, rect.chosen { fill: #7fb0e0; }

.dot { width: 8px; height: 8px; border-radius: 50%; background: var(--good); }

/* A bad turn differs in shape as well as in color. */
.dot[data-verdict="awkward"] { border-radius: 0; rotate: 45deg; background: var(--awkward); }
.dot[data-verdict="forbidden"] { border-radius: 0; background: var(--bad); }
