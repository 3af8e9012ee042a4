.staff { fill: currentColor; }
.line, .stem { fill: none; stroke: currentColor; }
.stem { stroke-width: 1.5; }
text { font: italic 700 14px Georgia, serif; text-anchor: middle; }
