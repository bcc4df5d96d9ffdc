.regroup { width: min(66rem, 100vw - 1.5rem); max-width: none; }
.regroup:has(.decision) { padding-bottom: 0; }
.cause { margin: 0.2rem 0 1rem; }
h2 { margin: 0; }

.options { display: grid; grid-template-columns: repeat(auto-fit, minmax(13rem, 1fr)); gap: 0.6rem; margin-bottom: 0; }

.option {
  display: grid;
  align-content: start;
  justify-content: stretch;
  gap: 0.1rem;
  padding: 0.65rem 0.85rem;
  border: 1px solid var(--border);
  border-radius: 10px;
  font-size: 0.875rem;
  text-align: start;
  white-space: normal;
}

.option small { color: var(--muted-foreground); }
.option[aria-pressed=true] { border-color: var(--ring); background: var(--selected); box-shadow: 0 0 0 1px var(--ring); }

.details { display: grid; grid-template-columns: repeat(auto-fit, minmax(min(100%, 24rem), 1fr)); gap: 0 2.25rem; }
.details :global(.plot) { max-height: max(15rem, 100dvh - 27rem); }
.chain, .dates { margin: 0; padding: 0; list-style: none; }
.chain small, .dates small { color: var(--muted-foreground); }

/* The dots and the line between them are the links of the chain. */
.chain li { position: relative; display: flex; justify-content: space-between; gap: 1rem; margin: 0; padding: 0 0 0.5rem 1.6rem; }
.chain li::before { content: ""; position: absolute; inset: 0.7rem auto -0.7rem 5px; width: 2px; background: var(--border); }
.chain li:last-child::before { display: none; }
.chain li::after { content: ""; position: absolute; top: 0.35rem; left: 0; width: 12px; height: 12px; border-radius: 50%; background: var(--chart-1); }
.chain .set-aside::after { background: var(--input); }
.move { display: flex; flex-wrap: wrap; gap: 0 0.6rem; }
.km { font-variant-numeric: tabular-nums; white-space: nowrap; }
.total { display: flex; justify-content: space-between; margin: 0; padding-top: 0.45rem; border-top: 1px solid var(--border); }

.dates li { display: flex; flex-wrap: wrap; align-items: center; gap: 0 0.6rem; margin: 0; padding: 0.22rem 0; }
.dates .when { min-width: 7.5rem; }
.dates .badge { margin-inline-start: auto; }
.dates .badge + .badge { margin-inline-start: 0; }
.dates .rescued { background: var(--success); color: var(--background); }

/* The buttons, and any warning, stay in sight however long the chain is. */
.decision { position: sticky; bottom: 0; padding: 0.1px 0 1.1rem; background: var(--popover); }
.consent { display: flex; align-items: center; gap: 0.6rem; margin-top: 0.6rem; font-weight: 600; }
footer { display: flex; flex-wrap: wrap; align-items: center; justify-content: end; gap: 0.5rem; margin-top: 0.7rem; }
footer small { margin-inline-end: auto; }

/* Notices move up beside the heading, clear of every control. Any that don't fit there scroll. */
:global(:root:has(dialog.regroup, dialog.match) .toasts) {
  --toasts-inset: 0 0.5rem auto auto;
  max-height: 6.25rem !important; /* The widget sets its own inline. */
  padding: 0 0.5rem 0.5rem;
  overflow-y: auto;
}

@media (max-width: 34rem) {
  /* There's no room beside the heading, so this leaves room for one notice above it. */
  .regroup { top: 2.5rem; max-height: calc(100dvh - 4.5rem); }
  .dates li { justify-content: end; }
  .dates small { order: 1; flex-basis: 100%; }
  footer small { flex-basis: 100%; }
}
