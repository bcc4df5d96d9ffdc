hgroup:not(:first-child) { margin-top: 1.5rem; }
hgroup h2, h3 { margin: 0; overflow-wrap: anywhere; }
hgroup p { margin: 0.2rem 0 0; color: var(--muted-foreground); }

.models { display: grid; grid-template-columns: repeat(auto-fill, minmax(min(100%, 30rem), 1fr)); gap: 1rem; }
.models:empty { display: none; }
.models .card { display: grid; align-content: start; gap: 0.8rem; }
.models header { display: flex; align-items: center; justify-content: space-between; }

.card { padding: 0.9rem 1.1rem; }
.new { border-style: dashed; background: none; box-shadow: none; }
.new, .site { max-width: 56rem; }
.site { display: flex; flex-wrap: wrap; align-items: end; gap: 0.5rem; }
.site h3 { flex: 1 1 12rem; align-self: center; }
.site form { flex: 2 1 16rem; }
