text { fill: var(--chalk); font-size: 17px }

.current { fill: none; stroke: #4fd8ff; stroke-width: 8; stroke-linecap: round; stroke-dasharray: 0 22 }
.backward { animation-direction: reverse }

@media (prefers-reduced-motion: no-preference) {
  .current { animation-name: run-along; animation-timing-function: linear; animation-iteration-count: infinite }
}

@keyframes run-along { to { stroke-dashoffset: -22 } }
