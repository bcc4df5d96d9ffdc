ul {
  display: grid;
  grid-template-columns: repeat(auto-fit, minmax(min(100%, 26rem), 1fr));
  gap: 0.75rem;
  margin: 0;
  padding: 0;
  list-style: none;
}

.risk {
  display: flex;
  align-items: center;
  gap: 0.8rem;
  padding: 0.75rem 1rem;
  border: 1px solid color-mix(in oklab, var(--tone) 35%, transparent);
  border-radius: 12px;
  background: var(--soft);
}

.danger-risk { --tone: var(--destructive); --soft: var(--destructive-soft); }
.warning-risk { --tone: var(--warning); --soft: var(--warning-soft); }
.risk > :global(svg) { flex: none; width: 1.4rem; height: 1.4rem; color: var(--tone); }
.risk > div { flex: 1; min-width: 0; overflow-wrap: anywhere; }
h2 { margin: 0; font-size: 0.95rem; letter-spacing: 0; }
h2 span, .whole { display: inline-block; }
p { margin: 0.1rem 0 0; font-size: 0.875rem; }
.attention > p { margin-top: 0.5rem; }
