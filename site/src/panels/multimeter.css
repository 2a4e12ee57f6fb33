.meter {
  position: relative;
  display: grid;
  grid-template-columns: minmax(0, 1.15fr) auto minmax(0, 1fr) auto;
  gap: 10px;
  min-width: 0;
  margin: 8px 0 0;
  padding: 10px;
  border: 6px solid var(--meter-yellow);
  border-radius: 20px;
  background: #22272e;
  opacity: 1;
}

/* The jacks line up with the ends of the leads in the diagram. */
.meter::before, .meter::after {
  content: "";
  position: absolute;
  top: -17px;
  width: 14px;
  height: 11px;
  border-radius: 4px 4px 0 0;
}
.meter::before { left: calc(5% - 12px); background: #66717e }
.meter::after { left: calc(11% - 11px); background: var(--probe-red) }

.screen {
  display: grid;
  align-content: center;
  padding: 4px 14px;
  border-radius: 8px;
  background: linear-gradient(#b4c4a4, #cad8bb);
  box-shadow: inset 0 2px 6px #0007;
  color: #182012;
  text-align: right;
}
.digits { font: 700 2.6rem/1.15 ui-monospace, "DejaVu Sans Mono", monospace; white-space: nowrap }
.caption { min-height: 1lh; font-size: 0.8rem }

.pair { display: grid; gap: 6px; min-width: 0 }
.pair button { justify-content: start; min-width: 0; border: 1px solid #46505c; background: #2e353e }
.pair button[aria-pressed="true"] { border-color: var(--meter-yellow); background: #4a4026; color: white }
.pair button:disabled { opacity: 0.85 }
.place { overflow: hidden; text-overflow: ellipsis; white-space: nowrap }

.leads button::before { content: ""; flex: none; width: 14px; height: 14px; border: 2px solid #c3ccd6; border-radius: 50% }
.leads b { flex: none; width: 2.8em; text-align: left }
.lead-red::before { background: var(--probe-red) }
.lead-black::before { background: black }

.read { height: auto; padding-inline: 22px; font-size: 1.05rem; font-weight: 700 }
.read:enabled { background: var(--meter-yellow); color: #1d1500 }

@media (max-width: 680px) {
  .meter { grid-template-columns: auto minmax(0, 1fr) auto }
  .screen { grid-column: 1 / 3 }
  .read { grid-area: 1 / 3; padding-inline: 12px }
  .leads { grid-column: 2 / 4 }
  .digits { font-size: 2rem }
}
