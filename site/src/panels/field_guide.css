.guide { display: grid; grid-template-columns: repeat(auto-fit, minmax(min(290px, 100%), 1fr)); gap: 20px 32px }
h3 { margin: 0 0 4px; color: var(--meter-yellow); font-size: 0.95rem }
p { margin: 0 }
