.planter { fill: #a2543f; }
.rim { fill: #c9724f; }
.stem { fill: none; stroke: #63c283; stroke-width: 45; stroke-linecap: round; }
.petals { scale: 0.7 0.85; }
.variety-0 { fill: #ff7aa2; }
.variety-1 { fill: #ffd95e; }
.variety-2 { fill: #fdf1f5; }

.lamp { --iron: #0f1126; }
.iron { fill: none; stroke: var(--iron); stroke-linejoin: round; }
.cap { fill: var(--iron); }
.glass { fill: #ffe7a8; }
