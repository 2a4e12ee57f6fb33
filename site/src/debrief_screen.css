.next { position: sticky; bottom: 0; box-shadow: 0 8px 0 10px var(--equipment) }
