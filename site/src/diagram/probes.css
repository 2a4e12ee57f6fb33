.red { --plastic: var(--probe-red); --edge: #ffb3ad; --cable: var(--probe-red) }
.black { --plastic: #14171b; --edge: #c3ccd6; --cable: #8793a1 }

.highlight { fill: var(--highlight, transparent); fill-opacity: 0.3; pointer-events: none }
.reach { fill: transparent }
.pad { fill: var(--plastic, #f3dfa7); stroke: var(--edge, #4d3d16); stroke-width: 2.5 }

.lead, .landing { fill: none; pointer-events: none }
.lead { stroke: var(--cable); stroke-width: 3; opacity: 0.6 }
.landing { stroke: var(--edge); stroke-width: 3 }
.needle { stroke: #e8edf2; stroke-width: 3; stroke-linecap: round; pointer-events: none }
.body { fill: var(--plastic); stroke: var(--edge); stroke-width: 1.5; stroke-linejoin: round }

.grip { cursor: grab }
.held .grip { cursor: grabbing }
.fixed .grip { pointer-events: none }
