.workshop { max-width: 1640px; margin-inline: auto; padding: 0 16px 24px }

header { display: flex; flex-wrap: wrap; align-items: center; gap: 4px }
.masthead { padding-block: 8px }
h1 { display: flex; align-items: center; gap: 8px; margin: 0 auto 0 0; font-size: 1.2rem }
h1 :global(svg) { color: var(--meter-yellow) }

.book { width: min(800px, 100vw - 24px); max-width: none }
.book h2 { margin: 0 auto 0 0 }
