.lanes { border: 1px solid var(--border); border-radius: 12px; background: var(--card); }

.stage-headings, .lane { display: grid; grid-template-columns: 18.5rem repeat(5, minmax(0, 1fr)); }

.stage-headings {
  position: sticky;
  top: var(--look-bars);
  z-index: 2;
  border-radius: 11px 11px 0 0;
  border-bottom: 1px solid var(--border);
  background: var(--secondary);
  font-size: 0.85rem;
  font-weight: 600;
}

.stage-headings > div { display: flex; align-items: center; gap: 0.45rem; padding: 0.6rem 0.9rem; }
.count { color: var(--muted-foreground); font-weight: 400; }

.lane + .lane { border-top: 1px solid var(--border); }
.danger-lane { --edge: var(--destructive); }
.warning-lane { --edge: var(--warning-mark); }
.spares { border-radius: 0 0 11px 11px; background: var(--muted); }

.lane-head {
  display: grid;
  align-content: start;
  gap: 0.15rem;
  padding: 0.65rem 0.9rem;
  box-shadow: inset 3px 0 var(--edge, transparent);
  overflow-wrap: anywhere;
}

.lane-head h3 { margin: 0; font-size: 1rem; }
.lane-head h3 button { padding: 0; font: inherit; }
.lane-head h3 button:hover { text-decoration: underline; }
.lane-head small { color: var(--muted-foreground); }
.title { display: flex; flex-wrap: wrap; align-items: baseline; gap: 0 0.5rem; }
.title time { font-size: 0.85rem; }
.outlook { margin-inline-start: auto; }
button.outlook { height: auto; min-height: 0; border: 0; box-shadow: inset 0 0 0 1px currentColor; cursor: pointer; }
.balance { display: flex; align-items: end; justify-content: space-between; margin-top: 0.2rem; }

.approval {
  display: flex;
  align-items: center;
  gap: 0.25rem;
  color: var(--muted-foreground);
  font-size: 0.78rem;
  white-space: nowrap;
}

.cell { display: grid; border-inline-start: 1px dashed var(--border); }
.cell-label { display: none; }

.cell :global(ul) {
  display: flex;
  flex-direction: column;
  justify-content: center;
  gap: 4px;
  margin: 0;
  padding: 0.45rem;
  list-style: none;
}

/* A card is shaped a little like a blade, with its root on the left. */
.cell :global(li) {
  gap: 0;
  margin: 0;
  padding: 0;
  border: 1px solid color-mix(in oklab, var(--chart-1) 35%, var(--border));
  border-radius: 5px 1rem 1rem 5px;
  background: var(--selected);
}

.cell :global(li > button) { width: 1.6rem; min-width: 0; height: 1.6rem; min-height: 0; padding: 0.24rem 0.43rem; opacity: 0.6; }
.cell :global(li:has(.held)) { border-color: var(--warning-mark); background: var(--warning-soft); }
.cell :global(li:has(.damaged)) { border-color: var(--destructive); background: var(--destructive-soft); }
.cell[data-stage=installed] :global(li) { border-color: var(--border); background: var(--secondary); }

/* A blade that's let go outside the cells lands nowhere, so no gap is shown for it. */
.lanes.outside .cell :global(li.sortable-gap) { visibility: hidden; }
.lanes.outside .cell :global(li.sortable-gap > *) { visibility: visible; }

.blade {
  display: flex;
  flex: 1;
  flex-wrap: wrap;
  align-items: baseline;
  justify-content: space-between;
  gap: 0 0.4rem;
  min-width: 0;
  padding: 0.15rem 0.7rem 0.15rem 0;
  font-size: 0.85rem;
  overflow-wrap: anywhere;
}

.blade:hover .serial { text-decoration: underline; }
.serial { font-weight: 600; }
.mass { color: var(--muted-foreground); font-size: 0.75rem; font-variant-numeric: tabular-nums; }
.flag { flex-basis: 100%; color: var(--warning); font-size: 0.75rem; font-weight: 600; }
.damaged .flag { color: var(--destructive); }
.blade .recall { color: var(--primary-text); }

@media (max-width: 72rem) {
  .stage-headings, .lane { grid-template-columns: 16.5rem repeat(5, minmax(0, 1fr)); }
  .stage-headings > div { padding-inline: 0.5rem 0; }
  .stage-heading :global(svg), .mass { display: none; }
}

/* There's no room for columns, so each lane's stages run down the page. */
@media (max-width: 52rem) {
  .stage-headings { display: none; }
  .lane { grid-template-columns: minmax(0, 1fr); }
  .lane + .lane { border-top-width: 4px; }
  .cell { grid-template-columns: 6.2rem minmax(0, 1fr); border: 0; border-top: 1px dashed var(--border); }
  .cell-label { display: block; align-self: center; padding-inline-start: 0.9rem; color: var(--muted-foreground); font-size: 0.78rem; }
  .cell :global(ul) { flex-flow: row wrap; justify-content: start; min-height: 2.3rem; padding: 0.25rem 0.2rem; }
  .blade { flex-direction: column; padding-block: 0.25rem; padding-inline-end: 0.55rem; }
  .flag { flex-basis: auto; }
}
