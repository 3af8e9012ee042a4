.body { fill: var(--paint); }
.iron { fill: #1b1a2b; }
.load { fill: #625b7a; }
.trim { fill: #fff1d0; }
.glass { fill: #ffe9a3; }
.shade { fill: rgb(20 15 40 / 0.25); }
.ribs { fill: none; stroke: rgb(20 15 40 / 0.32); stroke-width: 0.4; }
.railing { fill: none; stroke: #1b1a2b; stroke-width: 0.55; }
.wheel { fill: #1b1a2b; stroke: #e6dfee; stroke-width: 0.35; }
.spokes { stroke: #a79fba; stroke-width: 0.35; }
