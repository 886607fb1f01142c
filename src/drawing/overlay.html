<style>
.obstacles { opacity: .7 }
.obstacle { fill: #a8a29e; fill-opacity: .3; stroke: #44403c; stroke-width: 2; stroke-linecap: round }
.speck { color: #44403c; stroke-width: 5 }
.widths { fill: #e11d48; opacity: .22 }
.blocked { color: #f59e0b; stroke-width: 9 }
.clipped { fill: #f59e0b; fill-opacity: .25; stroke: #f59e0b; stroke-width: 5 }
.fault { fill: #f59e0b }
.fails { fill: #b45309 }
</style>
