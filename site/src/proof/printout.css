@media screen {
  .printout { display: none; }
}

[data-paper="a4"] { page: a4; }
[data-paper="letter"] { page: letter; }
[data-paper="b5"] { page: b5; }
[data-paper="a5"] { page: a5; }

/* A sheet is as tall as the paper and no more, or a rounding error would add a blank page. */
.sheet { height: 100vh; overflow: hidden; break-after: page; }
.sheet :global(.paper) { background: none; }

.report { padding: 16mm; box-decoration-break: clone; font: 11pt/1.4 "Times New Roman", "Liberation Serif", serif; }
h1 { font-size: 18pt; }
h2 { margin: 1em 0 0.3em; font: bold 13pt "Times New Roman", "Liberation Serif", serif; }
