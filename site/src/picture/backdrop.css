.skyline.far { fill: #4d4b80; opacity: 0.55; }
.skyline.near { fill: #383a6b; opacity: 0.9; }

.wall { fill: #2c2f5b; stroke: #24274e; stroke-width: 40; }
.roof { fill: #20234a; }
.pane { fill: #3b4075; }
.pane.lit { fill: #f3c98b; opacity: 0.3; }

.pavement { fill: #191c3a; }
.curb { stroke: #4a4d7e; stroke-width: 140; }
.cobbles {
  stroke: #23274b;
  stroke-width: 240;
  stroke-dasharray: 400 310;
  stroke-linecap: round;
}
