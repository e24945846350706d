.grip { cursor: grab; outline: none; }
rect { fill: transparent; vector-effect: non-scaling-stroke; }

/* A finger gets more room than a mouse does. */
.margin { stroke: transparent; stroke-width: 8px; }

.edge { stroke: var(--cream); stroke-opacity: 0.3; stroke-width: 1px; stroke-dasharray: 3 3; }
.knob .edge { fill: #8fb4ff; stroke: var(--night); stroke-opacity: 1; stroke-dasharray: none; }
.resting .grip:not(.chosen) { opacity: 0; }
.resting .grip:is(:hover, :focus-visible) { opacity: 1; }
.grip:hover .edge { stroke-opacity: 1; }
.chosen .edge, .grip:focus-visible .edge { stroke: #fff; stroke-opacity: 1; stroke-width: 2px; stroke-dasharray: none; }

@media (max-width: 40rem) {
  .knob .edge { scale: 1.7; transform-box: fill-box; transform-origin: center; }
}

@media (pointer: coarse) {
  .margin { stroke-width: 16px; }
}
