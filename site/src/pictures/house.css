.house { animation: raise 1.4s ease-out; transition: filter 2s; }
.abandoned { filter: brightness(0.75) saturate(0.7); }

.mud { fill: #a9744a; }
.plaster { fill: #f2dfb8; }
.dado { fill: #dfb98c; }
.daylight { fill: #fffdf0; opacity: 0.45; }
.roof { fill: #8a5a38; }
.beams { stroke: #4a2f1e; stroke-width: 9; stroke-linecap: round; stroke-dasharray: 0 24; }
.ladder { fill: none; stroke: #5d3d24; stroke-linecap: round; }

.oven { fill: #b97f52; }
.mouth { fill: #2c1c14; }
.fire { fill: #ffab3d; transform-origin: 207px 480px; animation: flicker 0.7s infinite alternate; }
.smoke { fill: none; stroke: #7d7068; stroke-width: 9; stroke-linecap: round; stroke-dasharray: 46 24; --thickness: 0.25; opacity: var(--thickness); animation: drift 5s linear infinite; }

.handprint { fill: #a23c24; stroke: #a23c24; stroke-width: 1.9; stroke-linecap: round; }
.jar ellipse { fill: #efc44f; }
.jar path { fill: #b5643a; stroke: #7d3f22; }
.jar, .handprint, .relative { animation: arrive 1s; }

.beads { fill: none; stroke: #2c1c14; stroke-width: 2.4; stroke-linecap: round; stroke-dasharray: 0 3; }
.shroud { fill: var(--pigment); stroke: #5d3d24; stroke-width: 1.6; }
.breath { fill: none; stroke: var(--pigment); stroke-width: 4; stroke-linecap: round; stroke-dasharray: 1 9; --thickness: 1; animation: drift 3s linear infinite; }

@keyframes raise { from { translate: 0 260px; } }
@keyframes arrive { from { opacity: 0; } }
@keyframes flicker { to { scale: 0.9 0.78; } }
@keyframes drift { from { opacity: 0; } 50% { opacity: var(--thickness); } to { opacity: 0; translate: 0 -22px; } }
