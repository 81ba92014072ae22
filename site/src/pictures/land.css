/* The scene sets these colors, by the rain. */
.hills { fill: var(--hills); }
.plain { fill: var(--plain); }
.fields { fill: var(--fields); }
.leaves { fill: var(--leaves); }
.river { fill: none; stroke: #8fc0cc; stroke-width: var(--river); }
.hills, .plain, .fields, .leaves, .river { transition: fill 2s, stroke-width 2s; }

.snow { fill: #ffffffb0; }
.trail { fill: none; stroke: #f0dfb4; stroke-width: 5; opacity: 0.7; }
.sun { fill: #fff6d6; }
.cloud { fill: #eef1ee; }
.rain { stroke: #f4f8f8; stroke-width: 1.6; stroke-dasharray: 7 9; opacity: 0.8; animation: fall 0.9s linear infinite; }

.crowd, .travelers, .sun { animation: arrive 2s; }
.tier-0 { fill: #dcbf94; }
.tier-1 { fill: #d0ac7e; }
.tier-2 { fill: #c49b6c; }
.crowd rect { stroke: #7a523026; }
.parapet { stroke: #f0dcb4; stroke-width: 4; stroke-linecap: round; }

.neighbors { fill: #bd8a5b; }
.rungs { fill: none; stroke: #5d4128; stroke-width: 2; stroke-linecap: round; }
.beams { stroke: #5d4128; stroke-width: 7; stroke-linecap: round; stroke-dasharray: 0 21; }
.emblem { fill: #7d2f1d; }
.spots { stroke: #e2b783; stroke-width: 3.4; stroke-linecap: round; }
text { fill: #3b2014; font-size: 16px; font-style: italic; text-anchor: middle; }

@keyframes fall { to { translate: -4px 15.5px; } }
@keyframes arrive { from { opacity: 0; } }
