.screen { display: grid; grid-template: auto minmax(0, 1fr) / minmax(0, 1fr); height: 100dvh; }
main { min-height: 0; }
.tabbed { display: grid; grid-template: auto minmax(0, 1fr) / minmax(0, 1fr); }
.tabbed :global([role="tab"]) { flex: 1; justify-content: center; }
.panel { min-height: 0; margin: 0; padding: 0; }
.work { position: relative; height: 100%; overflow-y: auto; scrollbar-width: thin; }

@media print {
  .screen { display: none; }
}
