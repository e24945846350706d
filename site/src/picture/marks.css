.mark > * { animation: pop 0.4s cubic-bezier(0.3, 1.8, 0.6, 1); }
circle { fill: var(--bad); stroke: var(--night); stroke-width: 40; }
.good circle { fill: var(--good); }
path { fill: none; stroke: var(--night); stroke-width: 70; stroke-linecap: round; stroke-linejoin: round; }

@keyframes pop { from { scale: 0; } }
