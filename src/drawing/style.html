<style>
text { font: 12px sans-serif; fill: #334155 }
polyline { fill: none; stroke: currentColor; stroke-width: 1.5; stroke-linecap: round }
polyline, polygon { stroke-linejoin: round }
.head { fill: currentColor }
.paper { fill: #eef1f5 }
.panel { fill: #fff; stroke: #cbd5e1 }
.title { font-size: 15px; font-weight: bold }
.centered { text-anchor: middle }
.guide { color: #64748b }
.face { fill: #cfe6f7; fill-opacity: .9; stroke: #4a90c2; stroke-width: 1.5 }
.profile { color: #4a90c2 }
.backing { fill: #94a3b8; fill-opacity: .55; stroke: #475569; stroke-width: 2 }
.missed polygon { stroke: #c026d3 }
.unreached { opacity: .35 }
.beam { color: #e11d48; stroke-width: 2 }
.lost { stroke-dasharray: 6 5 }
.up { color: #1d4ed8 }
.right { color: #059669 }
.leader { color: #334155; stroke-width: 1 }
.label { font-weight: bold; stroke: #fff; stroke-width: 3; paint-order: stroke }
.field { fill: #f8fafc; stroke: #94a3b8 }
.zero { color: #94a3b8; stroke-width: 1; stroke-dasharray: 3 4 }
.letter { fill: #334155 }
.verdict { font-size: 16px; font-weight: bold }
</style>
