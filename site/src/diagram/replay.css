.little-meter { fill: #c0cfb0; stroke: var(--meter-yellow); stroke-width: 9 }
.digits { fill: #182012; font: 700 38px ui-monospace, "DejaVu Sans Mono", monospace; text-anchor: end }
