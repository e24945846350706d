path { stroke-linecap: round; stroke-linejoin: round; }

.cloth { stroke: #fff4dc; stroke-opacity: 0.22; stroke-width: 18; }
.cloth.depth-0 { fill: #d63864; fill-opacity: 0.46; }
.cloth.depth-1 { fill: #f4645c; fill-opacity: 0.68; }
.cloth.depth-2 { fill: #fd9a50; fill-opacity: 0.8; }
.cloth.depth-3 { fill: #ffc65c; fill-opacity: 0.85; }
.cloth.depth-4 { fill: #ffeaa6; fill-opacity: 0.85; stroke: none; }

.outline { fill: none; stroke: var(--cream); stroke-width: 42; }

.stretchers { fill: none; stroke: #d8c9b4; stroke-opacity: 0.7; stroke-width: 32; }
.shaft { stroke: #d8c9b4; stroke-width: 75; }
.crook { fill: none; stroke: #e08a4c; stroke-width: 125; }

.small-handles { fill: none; stroke: var(--cream); stroke-opacity: 0.7; stroke-width: 42; }
.small-handles.depth-1 { stroke-opacity: 0.55; stroke-width: 24; }
