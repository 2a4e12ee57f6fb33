.board { display: grid; gap: 10px; margin-top: 14px }
header { display: flex; align-items: center; gap: 4px }
header button { flex: none }
h3 { margin: 0 0 0 8px; font-size: 1.05rem }
ul { margin: 0; padding: 0; list-style: none }

.suspects { display: grid; grid-template-columns: repeat(auto-fill, minmax(min(205px, 45%), 1fr)); gap: 8px }
.suspects li {
  display: grid;
  align-content: space-between;
  min-height: 60px;
  padding: 8px 10px;
  border: 1px solid var(--tone);
  border-radius: var(--radius);
  background: color-mix(in srgb, var(--tone) 12%, transparent);
  font-size: 0.82rem;
  transition: background 0.4s, border-color 0.4s;
}
small { color: var(--tone); font-size: 0.82rem }

.suspect { --tone: var(--suspect) }
.true-fault { --tone: var(--culprit) }
.just_crossed_off { --tone: var(--narrowed) }
.crossed_off_earlier { --tone: var(--border) }
.crossed_off_earlier :is(b, small) { color: #8593a3 }
.suspects li:not(.suspect) { border-style: dashed; background: none }
li:not(.suspect) b { font-weight: 400; text-decoration: line-through }

details { color: var(--chalk); font-size: 0.82rem }
.never { margin-top: 8px; columns: 200px }
