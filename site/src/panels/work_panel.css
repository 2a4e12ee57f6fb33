ol { display: grid; gap: 10px; margin: 0 }
.first-steps { padding-left: 20px; color: var(--chalk) }
.first-steps b { color: var(--foreground) }
.notebook { padding: 0; list-style: none }
