.line-number { font-size: 3.6px; text-anchor: end; fill: #77726a; }

.no-turn, .turn-back path, .jump path { fill: none; stroke: var(--red-pencil); stroke-width: 0.55; stroke-linecap: round; }
.turn-back text, .jump text { font-size: 4.2px; font-weight: bold; text-anchor: middle; fill: var(--red-pencil); }
.new-page { fill: none; stroke: var(--blue-pencil); stroke-width: 0.45; stroke-linejoin: round; }

.corner { fill: var(--green-pencil); }
.corner[data-verdict="awkward"] { fill: var(--orange-pencil); }
.corner[data-verdict="forbidden"] { fill: var(--red-pencil); }
.corner text { font-size: 4.8px; font-style: italic; font-weight: bold; text-anchor: end; }

.flag { font-size: 4.6px; font-weight: bold; letter-spacing: 0.8px; text-anchor: middle; fill: var(--red-pencil); }
