/* In a low window, the page narrows until both the diagram and the meter fit. */
.workshop {
  max-width: clamp(1050px, (100dvh - 185px) * 1200 / 640 + 378px, 1760px);
  margin-inline: auto;
  padding: 0 16px 16px;
}

header { display: flex; flex-wrap: wrap; align-items: center; gap: 4px }
.masthead { padding-block: 8px }
h1 { display: flex; align-items: center; gap: 8px; margin: 0 auto 0 0; font-size: 1.2rem }
h1 :global(svg) { color: var(--meter-yellow) }

.courses { margin-inline: 8px }

.book { width: min(800px, 100vw - 24px); max-width: none }
.book h2 { margin: 0 auto 0 0 }

@media (max-width: 680px) {
  .masthead button span { display: none }
  .courses { order: 1; width: 100%; margin: 4px 0 0 }
  .courses button { flex: 1 }
}
