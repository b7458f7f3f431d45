<style>
text { font: 12px sans-serif; fill: #2b2b33 }
.title { font-size: 24px; font-weight: bold }
.quiet { fill: #74747f }
.phrase { font-weight: bold; font-size: 13px }
.count { text-anchor: middle; font-size: 11px; fill: #74747f }
.beat { text-anchor: middle; font-size: 15px; font-weight: bold }
line { stroke: #dcd8cf }
.L { color: #1d6a96 } .R { color: #9a6408 } .bad { color: #d01c2c }
rect.L, rect.R { fill: currentColor; opacity: .16 }
circle { fill: #fff; stroke: currentColor; stroke-width: 1.5 }
g.strike text { text-anchor: middle; font-size: 10px; fill: currentColor }
g.takes circle { fill: currentColor } g.takes text { fill: #fff; font-weight: bold }
path { fill: none; stroke: currentColor; stroke-width: 2 }
text.bad { fill: currentColor }
</style>
