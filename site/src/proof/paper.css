/* Paper is the same color by day and by night. */
.paper {
  --ink: #1c1b1a;
  --faint-ink: #a9a499;
  --blue-pencil: #0a5fb4;
  --green-pencil: #23733f;
  --orange-pencil: #b45f06;
  --red-pencil: #b8321f;
  display: block;
  width: 100%;
  background: #fffdf6;
  fill: var(--ink);
  font-family: "Times New Roman", "Liberation Serif", Times, serif;
}

.title, .folio, .blank { text-anchor: middle; }
.credit { text-anchor: end; font-style: italic; }
.folio { font-size: 4px; }
.blank { font-size: 4.4px; font-style: italic; fill: #77726a; }
.note-box { fill: #f1ecdc; }
.note { font-style: italic; }

.block { cursor: pointer; }
.outline { fill: transparent; }
.block:hover .outline { fill: rgb(10 95 180 / 0.05); }
.block.chosen .outline { fill: rgb(10 95 180 / 0.08); stroke: var(--blue-pencil); stroke-width: 0.5; }
