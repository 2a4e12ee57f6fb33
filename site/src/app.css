.workshop { max-width: 1640px; margin-inline: auto; padding: 0 16px 24px }

header { display: flex; flex-wrap: wrap; align-items: center; gap: 4px; padding-block: 10px }
h1 { display: flex; align-items: center; gap: 8px; margin: 0 auto 0 0; font-size: 1.2rem }
h1 :global(svg) { color: var(--meter-yellow) }
