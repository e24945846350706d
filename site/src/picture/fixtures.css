.planter { fill: #a2543f; }
.rim { fill: #c9724f; }
.stem { fill: none; stroke: #63c283; stroke-width: 45; stroke-linecap: round; }
.petals { scale: 0.7 0.85; }
.variety-0 { fill: #ff7aa2; }
.variety-1 { fill: #ffd95e; }
.variety-2 { fill: #fdf1f5; }

.lamp { --iron: #0f1126; }
.iron, .cap { fill: var(--iron); }
.glass { fill: #ffe7a8; }
.lamp.struck { --iron: #ff6b6b; }
.struck .glow { opacity: 0.2; }
.struck .glass { fill: #6b4a5c; }

.tulip, .petals { transition: 0.7s cubic-bezier(0.3, 1.6, 0.6, 1); }
.blooming .petals { scale: 1.35 1.2; }
.wilting .tulip { rotate: -24deg; scale: 1 0.75; filter: saturate(0.25); }
.wilting .petals { rotate: -110deg; }
