.dial { display: block; width: 100%; height: auto; margin-block: 0 }
.track { fill: none; stroke: var(--border); stroke-width: 1.5 }
polygon {
  fill: var(--voice);
  fill-opacity: 0.1;
  stroke: var(--voice);
  stroke-opacity: 0.5;
  stroke-linejoin: round;
}
.dot.accented { fill: var(--voice) }
.dot.soft { fill: var(--card); stroke: var(--voice); stroke-width: 1.6 }
.dot.soft.on_and { stroke-width: 1.1 }
.dot.silent { fill: var(--input) }
.counts { fill: var(--muted-foreground); font-size: var(--count-size, 10px) }
.counts.crowded { font-size: var(--count-size, 7.5px) }
text:not(.start) { display: var(--other-counts, inline) }
text { text-anchor: middle; dominant-baseline: central }
.start { fill: var(--foreground); font-weight: 700 }
.double polygon { display: none }
line.shared_accent { stroke: var(--shared-accent); stroke-width: var(--spoke); stroke-linecap: round }
line.gap { stroke: var(--foreground); stroke-width: 1.2; stroke-dasharray: 3 2.5 }
.hand { stroke: var(--foreground); stroke-width: 2; stroke-linecap: round }
.pivot { fill: var(--foreground) }
