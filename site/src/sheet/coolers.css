.cooler { display: block; width: 100%; max-width: 19em; margin: auto }
rect, path { fill: none; stroke: var(--ink); stroke-width: 0.8 }
.handles { stroke-width: 2 }
.shell { fill: #8cc7d9; stroke-width: 1.5 }
.well { fill: #f3fafc }
.regular { fill: #dfbf8f }
.special { fill: #b47be0 }
.vacant { stroke: #8a9aa0; stroke-dasharray: 2 2 }
.fold { stroke-width: 0.5 }
.leader { stroke: var(--allergy); stroke-width: 1.2 }
text { fill: var(--allergy); font: 700 12px var(--font-heading) }
