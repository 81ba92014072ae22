/* What someone left is edged in their pigment. */
.wall, .cord { animation: build 1.2s; }
.ended { opacity: 0.4; }
.bricks, .panel { stroke: var(--pigment); stroke-width: 2.5; stroke-linejoin: round; }
.panel { fill: #fff8e8; }
.loft { fill: #ecd6ac; }
.bedding { stroke: #a8553a; stroke-width: 7; stroke-linecap: round; }
.sheaves { fill: none; stroke: #e8be58; stroke-width: 3.5; stroke-linecap: round; }
.crane { fill: #a23c24; stroke: #a23c24; stroke-width: 2; stroke-linecap: round; stroke-linejoin: round; }

.cord path { fill: none; stroke: #4a3328; stroke-width: 1.8; }
.cord circle { fill: var(--pigment); stroke: #4a3328; stroke-width: 1.2; }

@keyframes build { from { opacity: 0; } }
