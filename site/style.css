@import "stet/look";

@palette { color: #f5b52e; gray: cool }

:root {
  --radius: 10px;
  --shop-floor: #0e141b;
  --equipment: #1a232e;
  --steel: #364250;
  --chalk: #a9b7c6;
  --meter-yellow: #f5b52e;
  --probe-red: #f0483e;
  --suspect: #6cc4ff;
  --culprit: #ff7ab8;
  --narrowed: #62d98f;
}

/* The workshop is always dark, so that a dim bulb can be told from a dead one. */
html, body { background: #151b23 }
.dark {
  --background: #151b23;
  --card: #1a232e;
  --popover: #1f2935;
  --muted: #222c38;
  --secondary: #2a3543;
  --accent: #2f3b4a;
  --muted-foreground: #a9b7c6;
  --border: #33404f;
}

/* A test point's name hangs over the next point down, and mustn't take its click. */
.floating-panel { pointer-events: none }

.eyebrow {
  margin: 0;
  color: var(--chalk);
  font-size: 0.72rem;
  font-weight: 700;
  letter-spacing: 0.1em;
  text-transform: uppercase;
}

/* Both screens have the bench and a clipboard. In a narrow window, the clipboard's heading goes
   above the bench and the rest of it goes below. */
main { display: grid; grid-template-columns: minmax(0, 1fr); gap: 16px; align-items: start }

.clipboard { display: contents }
.clipboard hgroup { order: -1 }
.clipboard h2 { margin-block: 2px 6px; outline: none; font-size: 1.4rem }
.clipboard [role="tabpanel"] { margin: -6px 0 0; padding: 0 }

@media (min-width: 1050px) {
  main { grid-template-columns: minmax(0, 1fr) 330px }

  .clipboard {
    display: grid;
    grid-auto-rows: max-content;
    gap: 14px;
    align-self: stretch;
    max-height: calc(100dvh - 64px);
    padding: 16px;
    overflow-y: auto;
    border: 1px solid #27313d;
    border-radius: 14px;
    outline: none;
    background: var(--equipment);
  }
}
