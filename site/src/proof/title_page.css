.title { text-anchor: middle; }
.number { text-anchor: end; }
.cloth { fill: var(--blue-pencil); }
.thread { fill: none; stroke: #fffdf6; stroke-width: 0.7; }
.knots { stroke: var(--ink); stroke-width: 2.4; stroke-linecap: round; }
