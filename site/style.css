@import "stet/look";

@palette { color: #f5b52e; gray: cool }

:root {
  --radius: 10px;
  --shop-floor: #0e141b;
  --equipment: #1a232e;
  --steel: #364250;
  --chalk: #a9b7c6;
  --meter-yellow: #f5b52e;
  --probe-red: #f0483e;
  --suspect: #6cc4ff;
  --culprit: #ff7ab8;
  --narrowed: #62d98f;
}

/* The workshop is always dark, so that a dim bulb can be told from a dead one. */
:root, .dark {
  --background: #151b23;
  --card: #1a232e;
  --popover: #1f2935;
  --muted: #222c38;
  --secondary: #2a3543;
  --accent: #2f3b4a;
  --muted-foreground: #a9b7c6;
  --border: #33404f;
}

/* Both screens have the bench, with a clipboard beside it or, in a narrow window, below it. */
main { display: grid; grid-template-columns: minmax(0, 1fr); gap: 16px; align-items: start }

.clipboard {
  display: grid;
  gap: 14px;
  align-content: start;
  padding: 16px;
  border: 1px solid #27313d;
  border-radius: 14px;
  outline: none;
  background: var(--equipment);
}
.clipboard h2 { margin-block: 2px 6px; font-size: 1.4rem }
.clipboard [role="tabpanel"] { margin: -6px 0 0; padding: 0 }

.eyebrow { margin: 0; color: var(--chalk); font-size: 0.72rem; font-weight: 700; letter-spacing: 0.1em; text-transform: uppercase }

@media (min-width: 1050px) {
  main { grid-template-columns: minmax(0, 1fr) 330px }
  .clipboard { position: sticky; top: 12px; grid-area: 1 / 2 / 3; max-height: calc(100dvh - 76px); overflow-y: auto }
}
