.skyline {
  position: relative;
  display: flex;
  gap: 0 1.5rem;
  overflow: hidden;
  border-radius: 14px;
  background: linear-gradient(#0a4d6b, #2480a6 50%, #9fd0de 85%);
  color: #fff;
}

.hills { position: absolute; inset: auto 0 0; width: 100%; height: 5rem; }
.far { fill: #3f8f86; }
.near { fill: #1d5f57; }

.summary { position: relative; flex: 0 0 18.5rem; min-height: 11rem; padding: 1.3rem 0 0 1.4rem; }
.summary small { font-size: 0.8rem; letter-spacing: 0.04em; color: #d5ecf5; }
.summary h2 { margin: 0.1rem 0 0.15rem; font-size: 1.55rem; line-height: 1.15; }
.summary p { margin: 0; font-size: 0.85rem; }

ol {
  position: relative;
  display: flex;
  flex: 1;
  align-items: end;
  min-width: 0;
  margin: 0;
  padding: 0.8rem 0.8rem 0.7rem;
  overflow-x: auto;
  list-style: none;
  scrollbar-color: #fff6 transparent;
  scrollbar-width: thin;
}

li { display: grid; flex: 1 0 auto; justify-content: center; margin: 0; }
.tower { display: grid; justify-items: center; gap: 0; padding: 0 0.25rem; border-radius: 8px; color: inherit; }
.tower:hover { background: #ffffff1a; }
.tower svg { width: 6rem; height: 8.1rem; }

.mast, circle, .fitted { fill: #fff; }
.mast { opacity: 0.85; }
.coming { fill: #ffffff40; stroke: #fff; stroke-width: 0.9; }
.missing { fill: none; stroke: #ffb3ab; stroke-width: 0.9; stroke-dasharray: 2.5 2.5; }
.damaged { fill: #ff6b5e; stroke: #ffd9d4; stroke-width: 0.9; }
.delayed { fill: #ffc247; stroke: #fff0c9; stroke-width: 0.9; }
.damaged.delayed { fill: #ff6b5e; stroke: #ffc247; stroke-width: 2.4; }

.plate { padding: 0.1rem 0.5rem; border-radius: 1rem; font-size: 0.75rem; white-space: nowrap; }
.danger-tower .plate { background: #c5281c; }
.warning-tower .plate { background: #ffc247; color: #3a2600; }

@media (prefers-color-scheme: dark) {
  .skyline { background: linear-gradient(#071a2b, #14506c 55%, #3b7f8f 85%); }
  .far { fill: #1a4a4c; }
  .near { fill: #0f3234; }
}

@media (prefers-reduced-motion: no-preference) {
  .turning { animation: turn 7s linear infinite; }
}

@keyframes turn { to { rotate: 360deg; } }

@media (max-width: 52rem) {
  .skyline { flex-direction: column; }
  .summary { flex-basis: auto; min-height: 0; padding: 1rem 1rem 0; }
  ol { min-height: 5rem; }
  .tower svg { width: 4.4rem; height: 6rem; }
}
