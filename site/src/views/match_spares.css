.prompt {
  display: flex;
  align-items: center;
  justify-content: space-between;
  gap: 0.8rem;
  padding: 0.75rem 1rem;
  border: 1px solid var(--border);
  border-radius: 12px;
  background: var(--selected);
}

.prompt button { flex: none; }
p { margin: 0; }

/* The count and the buttons stay in sight however many sets there are. */
.match { width: min(62rem, 100vw - 1.5rem); max-width: none; padding-block: 0; scroll-padding-block: 6rem; }
.heading, .decision { position: sticky; z-index: 3; background: var(--popover); }
.heading { top: 0; margin: 0; padding: 1.1rem 0 0.4rem; }
.decision { bottom: 0; padding: 0.1px 0 1.1rem; }

h2 { margin: 0 0 0.2rem; outline: 0; }
.heading p { font-weight: 600; }
.notes { margin: 0; }
.hint { margin: 0 0 0.6rem; color: var(--muted-foreground); }
.find { margin-bottom: 0.6rem; }

.choice { display: flex; align-items: center; gap: 0.7rem; min-width: 13rem; margin: 0; }
.choice span { display: grid; white-space: normal; overflow-wrap: anywhere; }
.choice small, .forecast small { color: var(--muted-foreground); font-weight: 400; }

.new-blades { display: flex; flex-wrap: wrap; gap: 0.2rem 0.3rem; margin: 0; padding: 0; list-style: none; }
.new-blades li { margin: 0; padding: 0.05rem 0.5rem; border-radius: 5px; background: var(--selected); overflow-wrap: anywhere; }
.new-blades small, .forecast small { display: inline-block; }

.decision .alert { display: flex; flex-wrap: wrap; align-items: center; justify-content: space-between; gap: 0.5rem; margin-top: 0.6rem; }
footer { display: flex; flex-wrap: wrap; align-items: center; justify-content: end; gap: 0.5rem; margin-top: 0.7rem; }

@media (max-width: 34rem) {
  /* This leaves room above for a notice, which regroup.css moves there. */
  .match { top: 2.5rem; max-height: calc(100dvh - 4.5rem); padding-inline: 1rem; }
}

/* Where the rows are cards, the blades have a line to themselves. */
:global(td):has(> .new-blades) { flex-basis: 100%; grid-column: 1 / -1; }
