.open-book { display: grid; grid-template-columns: minmax(0, 1fr); gap: 0.25rem; padding: min(1.25rem, 2.5vw) min(1.25rem, 2.5vw) 0.25rem; background: var(--desk); }
.loupe { container-type: inline-size; width: 100%; margin-inline: auto; box-shadow: 0 6px 18px rgb(0 0 0 / 0.3); }

/* The zoom buttons keep clear of the corner that describes the turn. */
.loupe :global(:has(> button)) { inset: auto auto 3px 3px; transform-origin: bottom left; scale: 0.7; }

.spread { display: grid; grid-template-columns: 1fr 1fr; width: 100cqw; perspective: 2400px; }
.leaf { position: relative; background: #efeadb; transform-style: preserve-3d; }
.inside-cover { background: linear-gradient(to left, #0b2f55, #124678 8%); }

/* The paper darkens toward the spine. */
.face { position: relative; }
.face::after { content: ""; position: absolute; inset: 0; pointer-events: none; }
.left .face::after { background: linear-gradient(to left, rgb(60 40 0 / 0.16), transparent 7%); }
.right .face::after { background: linear-gradient(to right, rgb(60 40 0 / 0.1), transparent 5%); }

@media (prefers-reduced-motion: no-preference) {
  [data-turning="onward"] .left .face { transform-origin: right; animation: fall-left 380ms ease-out; }
  [data-turning="back"] .right .face { transform-origin: left; animation: fall-right 380ms ease-out; }
}

@keyframes fall-left { from { transform: rotateY(88deg); filter: brightness(0.8); } }
@keyframes fall-right { from { transform: rotateY(-88deg); filter: brightness(0.8); } }

.turner { display: grid; grid-template-columns: auto minmax(0, 1fr) auto; align-items: center; }
