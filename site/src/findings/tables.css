small { display: block; white-space: normal; color: var(--muted-foreground); }
.link { text-align: start; white-space: normal; }
