<style>
text { fill: #22262b; white-space: pre; font-family: "DejaVu Sans Mono", Menlo, Consolas, "Noto Sans CJK TC", "PingFang TC", "Microsoft JhengHei", monospace }
.paper { fill: #fcfbf7 }
.faint { fill: #666d77 }
.middle { text-anchor: middle }
.link, .lead { fill: none; stroke: #1f5f8b; stroke-width: 3 }
.face { fill: #fff; stroke: #1f5f8b; stroke-width: 1.5 }
.junction { fill: #1f5f8b }
.stack { fill: #dfe8ef; stroke: #7f9fb6 }
.panel, .halo { fill: #f7eee2 }
.panel { stroke: #e6d3ba }
.decided .panel, .decided .halo { fill: #e3f2e4 }
.decided .panel { stroke: #1d7a3e; stroke-width: 3 }
.guide { stroke: #dcc8ad; stroke-dasharray: 2 4 }
.changed { fill: #1f5f8b; font-weight: bold }
.other .link, .other .face { stroke: #8a9099; stroke-width: 1.5 }
.other .changed { fill: #22262b }
.above .link { stroke: #c2410c }
.rewording .face { fill: #ffe4d4; stroke: #c2410c; stroke-width: 2.5 }
.rewording .output, .rival { fill: #a8350a }
.missing .face { fill: #fff3b0; stroke-dasharray: 4 3 }
.loose .face { stroke: none }
.mark { stroke: #8a6d00; stroke-width: 2; stroke-dasharray: 2 2 }
.doubtful { fill: #a8350a; text-decoration: underline }
.settled { fill: #1d7a3e; text-decoration: underline double }
</style>
