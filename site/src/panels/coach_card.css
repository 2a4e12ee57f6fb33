.coach {
  display: grid;
  gap: 8px;
  justify-items: start;
  padding: 8px 8px 12px 14px;
  border: 1px solid color-mix(in srgb, var(--suspect) 50%, transparent);
  border-radius: var(--radius);
  background: color-mix(in srgb, var(--suspect) 10%, transparent);
}
header { display: flex; align-items: center; justify-content: space-between; width: 100% }
h3 { margin: 0; color: var(--suspect); font-size: 0.95rem }
button:not(.ghost) { background: var(--suspect); color: #0b1118 }
p, ol, ul { margin: 0 }
ol, ul { padding-left: 18px }
.setup { color: var(--chalk); font-size: 0.82rem }
