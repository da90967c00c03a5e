.aimed { opacity: 0.92; filter: drop-shadow(0 3px 3px #0008) }
.aimed .rim { fill: none; stroke: white; stroke-width: 2 }
.aimed.has-no-room { opacity: 0.6 }
.aimed.has-no-room .rim { fill: #c6282866; stroke: #ff5a4a; stroke-width: 3 }

.leaving path { fill: none }
.leaving .halo { stroke: #241a0e; stroke-width: 3 }
.leaving .line { stroke: white; stroke-width: 1.6; stroke-dasharray: 10 6 }
.leaving rect { fill: var(--bed); stroke: #241a0e; stroke-width: 1.5 }
.leaving text { fill: #241a0e; font-size: 10px; font-weight: 700; text-anchor: middle }

.visit path { fill: none }
.visit .halo { stroke: #241a0e; stroke-opacity: 0.6; stroke-width: 3 }
.visit .line { stroke: var(--bed); stroke-width: 1.6; stroke-dasharray: 4 3.5; stroke-linecap: round }
.tag rect { fill: var(--pale); stroke: var(--edge); stroke-width: 1 }
.tag text { fill: var(--edge); font-size: 7.5px; font-weight: 700; text-anchor: middle }

.loss circle { fill: #c0281e; stroke: white; stroke-width: 1.2 }
.loss path { stroke: white; stroke-width: 2; stroke-linecap: round }
.loss.is-dim { opacity: 0.3 }

.blamed path, .blamed-water circle { fill: none }
.blamed .halo, .blamed-water .halo { stroke: white; stroke-width: 5 }
.blamed .line, .blamed-water .line { stroke: #c0281e; stroke-width: 3 }
.blamed rect { fill: #c0281e; stroke: white; stroke-width: 1.2 }
.blamed text { fill: white; font-size: 10px; font-weight: 700; text-anchor: middle }

.is-followed .halo { stroke: #241a0e }
.is-followed .line { stroke: white; stroke-dasharray: 0 6; stroke-linecap: round }
.is-followed rect { fill: #241a0e }

.shade { fill: #241a0e; fill-opacity: 0.45; shape-rendering: crispEdges }
