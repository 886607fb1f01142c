<style>
.missed path { stroke: #c026d3 }
.hole { fill: none; stroke: #0f172a; stroke-width: 1.5 }
.pinhole { color: #0f172a; stroke-width: 4 }
</style>
