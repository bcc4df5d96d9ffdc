.plot { display: block; width: 100%; height: auto; font-size: 11px; }
.grid line { stroke: var(--border); }
.grid text { fill: var(--muted-foreground); }
.grid .axis { font-weight: 600; }

.color-1 { color: var(--chart-1); }
.color-2 { color: var(--chart-2); }
.color-3 { color: var(--chart-3); }
.color-4 { color: var(--chart-4); }
.color-5 { color: var(--chart-5); }
.color-6 { color: var(--chart-6); }

.group rect { fill: currentColor; fill-opacity: 0.06; stroke: currentColor; stroke-opacity: 0.45; pointer-events: none; }
.group polygon { fill: currentColor; fill-opacity: 0.3; stroke: currentColor; stroke-width: 1.5; stroke-linejoin: round; pointer-events: none; }
.former { fill: none; stroke: var(--muted-foreground); stroke-dasharray: 3 3; }

circle { fill: currentColor; stroke: var(--card); stroke-width: 1.5; }
.loose circle { fill: var(--card); stroke: var(--muted-foreground); stroke-width: 2; }
.plot circle.damaged { fill: var(--destructive-soft); stroke: var(--destructive); stroke-width: 2.5; }

.set-name, .dot-name { paint-order: stroke; stroke: var(--card); stroke-width: 3px; pointer-events: none; }
.set-name { fill: color-mix(in oklab, currentColor 70%, var(--foreground)); font-size: 12px; font-weight: 700; }
.dot-name { fill: var(--foreground); }

@media (max-width: 34rem) {
  .plot, .set-name { font-size: 14px; }
}
