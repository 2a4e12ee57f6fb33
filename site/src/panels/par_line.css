p.par { margin-block: 6px; color: var(--meter-yellow); font-weight: 700 }
