small { display: block; white-space: normal; color: var(--muted-foreground); }
.link { text-align: start; white-space: normal; }
[data-verdict] { color: var(--good); }
[data-verdict="awkward"] { color: var(--awkward); }
[data-verdict="forbidden"] { color: var(--bad); }
