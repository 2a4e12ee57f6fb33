/* A long list of checks scrolls behind this button, so the focus has to stop short of it. */
@media (min-width: 1050px) {
  .next { position: sticky; bottom: 0; box-shadow: 0 8px 0 12px var(--equipment) }
  .clipboard { scroll-padding-bottom: 72px }
}
