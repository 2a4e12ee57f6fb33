.timeline { display: grid; gap: 2px; margin: 0 -8px; padding: 0; list-style: none }

button { display: grid; grid-template-columns: minmax(0, 1fr); gap: 4px; justify-content: stretch; width: 100%; padding: 8px; border-radius: var(--radius) }
button:hover { background: var(--muted) }
button[aria-current="step"] { background: var(--secondary); box-shadow: inset 0 0 0 1px var(--meter-yellow) }

.effect { display: flex; align-items: center; justify-content: space-between; gap: 8px; padding-left: 32px }
.change { flex: none; color: var(--meter-yellow); font-size: 0.82rem; font-weight: 700 }
.narrowed { color: var(--narrowed) }

/* An Advanced complaint can leave more pips than fit, so they narrow, and alike in every row. */
.pips { display: flex; gap: 3px; max-width: calc(100% - 120px) }
.pip { width: 15px; height: 12px; border-radius: 3px; background: #10161d }
.suspect { background: var(--suspect) }
.just_crossed_off {
  background: linear-gradient(to top left, #10161d 43%, var(--narrowed) 44% 56%, #10161d 57%);
  box-shadow: inset 0 0 0 1px var(--narrowed);
}
