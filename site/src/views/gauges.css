.gauges { display: grid; gap: 1px; }

.gauge {
  display: flex;
  align-items: center;
  gap: 0.4rem;
  color: var(--muted-foreground);
  font-size: 0.72rem;
  font-variant-numeric: tabular-nums;
  white-space: nowrap;
}

.track { width: 2.4rem; height: 5px; border-radius: 3px; background: var(--accent); overflow: hidden; }
.track span { display: block; height: 100%; background: var(--chart-1); transition: width 0.3s; }
.over { color: var(--destructive); font-weight: 600; }
.over .track span { background: var(--destructive); }
