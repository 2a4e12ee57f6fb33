text { fill: var(--chalk); font-size: 15px; text-anchor: middle }
.title { font-size: 14px; font-weight: 700; letter-spacing: 0.1em; text-anchor: start }
.sign { fill: white; font-size: 22px }
.rating { fill: white; font-size: 17px; font-weight: 700 }

.case { fill: var(--equipment); stroke: #33404f; stroke-width: 2 }
.beam { fill: none; stroke: var(--steel); stroke-width: 16; stroke-linejoin: round }
.tire { fill: #05080b; stroke: #28323d; stroke-width: 2 }
.tread { stroke: #1c242d; stroke-width: 24; stroke-dasharray: 4 8 }
.battery { fill: #27384d; stroke: #5c7594; stroke-width: 2 }
.posts { stroke: var(--chalk); stroke-width: 10 }
.bolt { fill: #cdd6df; stroke: var(--shop-floor); stroke-width: 2 }
.hinge { stroke: #05080b; stroke-width: 16; stroke-linecap: round }
.feed { stroke: #d9534a; stroke-width: 6; stroke-linecap: round }
.shell { stroke: #e3e9ef; stroke-width: 6; stroke-linecap: round }
