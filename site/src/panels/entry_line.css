.entry { display: grid; grid-template-columns: 22px minmax(0, 1fr); column-gap: 10px; line-height: 1.35; text-align: left }
.entry-number {
  grid-row: span 3;
  height: 22px;
  border-radius: 50%;
  background: var(--steel);
  font-size: 0.75rem;
  line-height: 22px;
  text-align: center;
}
.outcome { font-size: 1rem }
.method, .setup { font-size: 0.82rem }
.setup { color: var(--chalk) }
