.marker, .bridge, .target { pointer-events: none }
.marker circle { fill: var(--suspect); stroke: var(--shop-floor); stroke-width: 3; transition: fill 0.4s }
.marker path { fill: none; stroke: #0b1118; stroke-width: 2.4; stroke-linecap: round; stroke-linejoin: round }

.option, .chosen { pointer-events: auto }
.option circle { fill: var(--highlight, #b8c6d6) }
.chosen circle, .culprit circle { fill: var(--culprit); stroke: white; r: 20px }
.cleared circle { fill: var(--shop-floor); stroke: var(--narrowed); stroke-width: 2 }
.cleared path { stroke: var(--narrowed) }

.bridge { fill: none; stroke: var(--suspect); stroke-width: 3 }
.bridge .edge { stroke-width: 11; stroke-linejoin: round }
.bridge-option { stroke: #b8c6d6 }
.bridge-chosen, .bridge-culprit { stroke: var(--culprit) }
/* These rings are larger, since another bridge may end at the same point. */
.bridge-chosen circle, .bridge-culprit circle { r: 15px }
.bridge-cleared { stroke: var(--narrowed); opacity: 0.35 }

.target { fill: none; stroke: white; stroke-width: 4; stroke-dasharray: 7 5 }
.target.red { stroke: var(--probe-red) }

@media (prefers-reduced-motion: no-preference) {
  .target { animation: circle-round 1s linear infinite }
}

@keyframes circle-round { to { stroke-dashoffset: -12 } }
