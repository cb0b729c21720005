.block-row { flex: 1; min-width: 0; scroll-margin-block: 1rem 8rem; }
.summary { display: flex; align-items: center; gap: 0.25rem; }
.opener { display: grid; grid-template-columns: minmax(0, 1fr); flex: 1; min-width: 0; padding: 0.25rem 0; text-align: start; }
.words { overflow: hidden; text-overflow: ellipsis; white-space: nowrap; }
b { margin-inline-end: 0.4rem; }
.chosen b { color: var(--primary-text); }

.facts { display: flex; flex-wrap: wrap; align-items: baseline; gap: 0 0.6rem; color: var(--muted-foreground); }
.dynamic { font: italic bold 1rem/1 "Times New Roman", "Liberation Serif", serif; color: var(--foreground); }
.rest { color: var(--good); }
.repeat, .new-page { color: var(--primary-text); }

.forbid { color: var(--muted-foreground); opacity: 0.6; }
.forbid[aria-pressed="true"] { background: var(--bad); color: var(--background); opacity: 1; }

/* This sits in the margin above its row, which the list leaves for it. */
.page-start {
  position: absolute;
  inset: auto 0 100%;
  display: flex;
  align-items: center;
  gap: 0.5rem;
  height: 1.75rem;
  margin: 0;
  font-size: 0.85rem;
  color: var(--muted-foreground);
}
.page-start::after { content: ""; flex: 1; border-top: 1px dashed; }
.page-start[data-verdict] { font-weight: 600; color: var(--good); }
.page-start[data-verdict]::after { border-top: 2px solid; }
.page-start[data-verdict="awkward"] { color: var(--awkward); }
.page-start[data-verdict="forbidden"] { color: var(--bad); }
