.rib {
  pointer-events: none;
  fill: none;
  stroke: #fff;
  stroke-width: 85;
  stroke-linecap: round;
  stroke-linejoin: round;
  filter: drop-shadow(0 0 60px #2a0f2e);
}

.sketch { pointer-events: none; fill: none; stroke: #9ff7ea; stroke-width: 60; filter: drop-shadow(0 0 50px #0b1030); }
.sketch path { stroke-dasharray: 200 160; }

.target { fill: transparent; }

/* `clearance`, in rules/pluses.stet, depends on the stroke and the scale of .disc and of .knob. */
.plus { cursor: copy; }
.plus.gone { visibility: hidden; }
.disc { fill: #3a1740; stroke: #fff; stroke-width: 35; transition: scale 0.12s; }
.plus path { stroke: #fff; stroke-width: 45; stroke-linecap: round; }
.plus:hover .disc { scale: 1.3; }

/* A corner is the same size to a finger however small the picture is. */
.margin path { stroke: transparent; stroke-width: 48px; stroke-linecap: round; vector-effect: non-scaling-stroke; }

/* Chromium gives a finger's near miss only to an element that has a style for `:hover`. */
.margin:hover { cursor: grab; }

/* If a knob's stroke or scale changes, so does `clearance`. */
.corner { cursor: grab; outline: none; }
.knob { fill: #5ff0dc; stroke: #10233a; stroke-width: 70; transition: scale 0.12s; }
.halo { pointer-events: none; fill: #5ff0dc; fill-opacity: 0.22; }
.corner:is(:hover, .hovered) .knob { scale: 1.2; }
.corner.selected .halo { stroke: #5ff0dc; stroke-width: 50; }
.corner.selected:focus-visible .halo { stroke: #fff; stroke-width: 70; }

@media (max-width: 40rem) {
  .plus { display: none; }
  .corner circle { scale: 1.7; }
  .corner:is(:hover, .hovered) .knob { scale: 1.9; }
}

/* The handles step back during a shower, but a corner can still be picked up. */
.resting .rib, .resting .plus { visibility: hidden; }
.resting .corner:not(:hover, .hovered, :focus-visible) { opacity: 0.6; }
.resting .corner:not(.selected) .halo { visibility: hidden; }
