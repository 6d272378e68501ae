.tray {
  display: flex;
  align-items: center;
  gap: 8px 20px;
  padding-top: 4px;
}

.tools, .colors { display: flex; gap: 6px; }

/* The tray has to keep its height when more tools appear, or the paper would jump. */
.tools, .tools button { flex: 0 1 auto; min-width: 0; }

.tools button, .switch {
  position: relative;
  display: grid;
  place-content: center;
  justify-items: center;
  width: 66px;
  height: 62px;
  border-radius: 16px;
  background: var(--paper);
  box-shadow: 0 0 0 2px #33292b22;
  font-size: 0.8rem;
  font-weight: 700;
  transition: translate 0.15s;
}

.switch { flex: none; margin-left: auto; background: #e3f1d4; }
.switch[aria-pressed=true] { background: #2c7a58; box-shadow: 0 0 0 3px var(--ink); color: #fff; }

.tray :global(svg) { width: 26px; height: 26px; }

.dab {
  position: absolute;
  top: 6px;
  right: 6px;
  width: 11px;
  height: 11px;
  border-radius: 50%;
  box-shadow: 0 0 0 1px #33292b55;
}

.colors button {
  width: 44px;
  height: 44px;
  border-radius: 46% 54% 50% 50% / 54% 48% 52% 46%;
  box-shadow: inset 0 -4px 0 #0000001c, 0 0 0 1px #33292b33;
  transition: translate 0.15s;
}

.tools button[aria-pressed=true] { background: #ffe28a; box-shadow: 0 0 0 3px var(--ink); translate: 0 -2px; }

.colors button[aria-pressed=true] {
  box-shadow: inset 0 0 0 3px var(--table), 0 0 0 3px var(--ink);
  translate: 0 -3px;
}

@media (max-width: 1240px) {
  .tray { gap: 10px; }
  .tools { gap: 5px; }
  .tools button, .switch { font-size: 0.72rem; }
}

@media (max-width: 1160px) {
  .colors { display: grid; grid-template-columns: repeat(6, auto); gap: 5px; }
  .colors button { width: 36px; height: 36px; }
}

@media (max-width: 740px) {
  .tools button, .switch { font-size: 0.66rem; }
  .switch { width: 56px; }
  .dab { top: 4px; right: 4px; width: 9px; height: 9px; }
}

@media (max-width: 640px) {
  .tray { display: grid; grid-template-columns: auto minmax(0, 1fr); gap: 10px 8px; }
  .tools { grid-column: 1 / -1; justify-content: center; }
  .tools button { height: 56px; }
  .switch { height: 76px; }
  .colors { grid-template-columns: repeat(6, minmax(0, 46px)); justify-content: space-evenly; }
  .colors button { width: 100%; height: 38px; }
}

@media (max-width: 400px) {
  .tools { gap: 3px; }
  .tools button { font-size: 0.6rem; }
}

/* The tools go under the paper and the colors beside it, in the page's own grid. */
@media (max-height: 500px) and (orientation: landscape) {
  .tray { display: contents; }
  .tools { grid-area: 2 / 2; justify-content: center; gap: 5px; }
  .tools button, .switch { height: 42px; border-radius: 12px; font-size: 0.66rem; line-height: 1.2; }
  .switch { grid-area: 2 / 3; width: 100%; }
  .tray :global(svg) { width: 20px; height: 20px; }
  .colors { display: grid; grid-area: 1 / 3; grid-template: repeat(6, minmax(0, 40px)) / repeat(2, 36px); align-content: center; gap: 4px; }
  .colors button { width: 100%; height: 100%; }
}
