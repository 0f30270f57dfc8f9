path { fill: #8fe0d0; fill-opacity: 0.17 }

circle {
  fill: #c8f3e8;
  fill-opacity: 0.15;
  stroke: #c8f3e8;
  stroke-opacity: 0.7;
  stroke-width: 1.1;
}
