/* A long list of checks scrolls behind this button. */
@media (min-width: 1050px) {
  .next { position: sticky; bottom: 0; box-shadow: 0 8px 0 12px var(--equipment) }
}
