svg { display: block; width: 100%; height: auto; fill: none; stroke: #4a3b33; stroke-width: 1.6; stroke-linecap: round; stroke-linejoin: round; }

.white { fill: #fffdf7; }
.dark { fill: #5b5450; }
.wood { fill: #d6a56c; }
.red { fill: #e2795b; }
.yellow { fill: #f4c95d; }
.green { fill: #7fb285; }
.blue { fill: #78a9d1; }

.wall, .floor, .lawn, .paving, .gloom { stroke: none; }
.in-kitchen { fill: #fcedc2; }
.in-living { fill: #e0eedb; }
.in-bathroom { fill: #d6edf2; }
.in-laundry { fill: #e9e2f5; }
.in-hall { fill: #fae0d4; }
.floor { fill: #e6c89f; }
.lawn { fill: #aed193; }
.paving { fill: #ecdfc4; }

.sparkle { fill: white; stroke: #d9a520; stroke-width: 1; }
.mud { stroke: #7a5632; stroke-width: 4; }
.gloom { fill: #5e4a2a; opacity: 0.2; }
.fluff { fill: #aaa39a; stroke: #aaa39a; stroke-width: 4; stroke-dasharray: 0.1 4; }
.cobweb { stroke-width: 0.9; }
