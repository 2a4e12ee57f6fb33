p.verdict { width: fit-content; margin-bottom: 6px; padding: 3px 10px; border-radius: 99px; color: #10151b }
.good { background: var(--narrowed) }
.fair { background: var(--meter-yellow) }
.poor { background: var(--culprit) }

.tally { display: flex; justify-content: space-between; gap: 8px; margin: 0 }
dt { color: var(--chalk); font-size: 0.78rem }
dd { margin: 0; font-size: 1.1rem; font-weight: 700 }
