.pairs :global(button) { width: 100%; }
.tips { display: flex; flex-wrap: wrap; justify-content: space-between; gap: 0.2rem 2rem; margin: 0 0 -0.4rem; font-size: 0.85rem; }
.tips button { font-size: inherit; }

.turbine-import { display: flex; align-items: center; gap: 0.75rem; }
.turbine-import span { white-space: nowrap; }

.steps { display: grid; grid-template-columns: repeat(auto-fit, minmax(16rem, 1fr)); gap: 0.75rem; margin: 0; padding: 0; }
.steps li { display: flex; gap: 0.7rem; margin: 0; padding: 1rem; }
.steps li > :global(svg) { flex: none; margin-top: 0.2rem; color: var(--muted-foreground); }
.steps .done > :global(svg) { color: var(--success); }
.steps button { font-weight: 600; }
.steps p { margin: 0.2rem 0 0; font-size: 0.875rem; }
