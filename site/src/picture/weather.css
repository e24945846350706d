.storm rect { fill: #0b1030; opacity: 0; transition: opacity 0.8s; }
.storm.gathered rect { opacity: 0.42; }
.cloud { fill: #434a80; transition: fill 0.8s; }
.cloud.back { fill: #2f3869; }
.gathered .cloud { fill: #333961; }
.gathered .cloud.back { fill: #222850; }

.vane rect { fill: var(--night); opacity: 0.7; }
.vane text { fill: var(--cream); font-size: 460px; font-weight: 600; }
.vane path { fill: none; stroke: var(--rain); stroke-width: 80; stroke-linecap: round; stroke-linejoin: round; }

@media (max-width: 40rem) {
  .vane { scale: 1.8; }
}

.shelter { animation: appear 0.6s; stroke: var(--gold); stroke-opacity: 0.4; stroke-width: 18; }

.rain, .leak, .drought { fill: none; animation: appear 0.6s; }

/* The shower passes in the end, so that a page that's left open isn't forever repainting. */
.rain {
  stroke: var(--rain);
  stroke-linecap: round;
  animation: appear 0.6s, pass 3s 27s forwards;
}

.sheet-0 { --period: 0.3s; --strength: 0.8; }
.sheet-1 { --period: 0.38s; --strength: 0.55; }
.sheet-2 { --period: 0.47s; --strength: 0.35; }

.drops {
  stroke-width: 32;
  stroke-opacity: var(--strength);
  stroke-dasharray: 560 2440;
  animation: fall var(--period) linear 100;
}

.splashes { stroke-width: 30; animation: splash var(--period) ease-out 100; }

.leak { stroke: #6cc3ff; stroke-width: 50; opacity: 0.4; }
.drought { stroke: #ff6b57; stroke-width: 50; opacity: 0.4; }

@keyframes appear { from { opacity: 0; } }
@keyframes pass { to { opacity: 0; } }
@keyframes fall { to { stroke-dashoffset: -3000; } }
@keyframes splash { to { stroke-opacity: 0.1; } }

@media (prefers-reduced-motion: reduce) {
  .drops, .splashes { animation: none; }
}
