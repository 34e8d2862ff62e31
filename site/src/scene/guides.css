.forecast { fill: #fff; stroke: #2a2230; stroke-width: 3 }

.chalk {
  fill: none;
  stroke: #0aaed0;
  stroke-width: 8;
  stroke-dasharray: 26 20;
  stroke-linecap: round;
  stroke-linejoin: round;
}
.takeoff { fill: #0aaed0; opacity: 0.35 }
