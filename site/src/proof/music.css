path { fill: none; stroke: var(--ink); }
.rules { stroke-width: 0.16; opacity: 0.7; }
.bracket { stroke-width: 0.8; }
.sign { stroke-width: 0.24; stroke-linecap: round; stroke-linejoin: round; }

/* The notes are pale, since they aren't the song's own. */
.heads { fill: var(--faint-ink); stroke: none; }
.stems { stroke: var(--faint-ink); stroke-width: 0.22; }

.dynamic { font-size: 4.6px; font-style: italic; font-weight: bold; text-anchor: end; }

.closing-rest rect { fill: var(--green-pencil); opacity: 0.13; }
.closing-rest .sign { stroke-width: 0.36; }
.closing-rest text { font-size: 3.2px; font-style: italic; text-anchor: middle; fill: var(--green-pencil); }

.repeat-bar path, .segno, .coda path, .to-coda path, .ending path { stroke: var(--blue-pencil); }
.repeat-bar circle, .leap, .coda text, .ending text { fill: var(--blue-pencil); }
.leap, .coda text { font-size: 4.4px; font-style: italic; font-weight: bold; }
.leap { text-anchor: end; }
.coda path, .to-coda path, .ending path { stroke-width: 0.35; stroke-linecap: square; }
.ending text { font-size: 4px; font-weight: bold; }
