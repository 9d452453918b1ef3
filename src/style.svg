<style>
svg { font: 12px Helvetica, Arial, "Liberation Sans", sans-serif; fill: #2b2a28 }
.paper { fill: #fdfbf6 }
.title { font: bold 24px Georgia, "Liberation Serif", serif }
.legend, .day text { fill: #6b665c }
.warning { fill: #a3261c }
.rule { stroke: #b9b2a3 }
.day line { stroke: #ebe6da }
.day path { fill: none; stroke: #6b665c; stroke-width: 1.5 }
.compared text { font-weight: bold }
.compared line { stroke: #8d8676; stroke-dasharray: 2 3 }
.color0 { color: #1d5f8a }
.color1 { color: #3c7140 }
.color2 { color: #94343c }
.color3 { color: #654a94 }
.color4 { color: #86601a }
.color5 { color: #17706f }
.line { fill: none; stroke: currentColor; stroke-width: 3; stroke-linecap: round }
.onward { stroke-dasharray: 0 6 }
.edge { fill: none; stroke: #fdfbf6; stroke-width: 9 }
.dot { fill: #fff; stroke: currentColor; stroke-width: 2 }
.transfer { fill: #d9730d }
.transfer rect { fill-opacity: 0 }
.transfer line { stroke: #d9730d; stroke-width: 2; stroke-dasharray: 5 3 }
.name rect { fill: #fff; stroke: currentColor; stroke-width: 1.2 }
.name text { text-anchor: middle }
.held rect { fill: currentColor }
.held text { fill: #fff; font-weight: bold }
.bracket rect { fill: currentColor; fill-opacity: .09 }
.bracket path { fill: none; stroke: #2b2a28; stroke-width: 2 }
.bracket text { font-size: 11px; font-weight: bold }
.growing path { stroke: #a3261c; stroke-dasharray: 4 3 }
</style>
