<style>
.obstacles { opacity: .7 }
.obstacle { fill: #a8a29e; fill-opacity: .3; stroke: #44403c; stroke-width: 2; stroke-linecap: round }
.widths { fill: #e11d48; opacity: .22 }
</style>
