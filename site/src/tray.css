.tray {
  display: flex;
  flex-wrap: wrap;
  align-items: center;
  justify-content: space-between;
  gap: 8px 20px;
  padding-top: 4px;
}

.tools, .colors { display: flex; gap: 6px; }

.tools button {
  position: relative;
  display: grid;
  place-content: center;
  justify-items: center;
  width: 66px;
  height: 62px;
  border-radius: 16px;
  background: var(--paper);
  box-shadow: 0 0 0 2px #33292b22;
  font-size: 0.8rem;
  font-weight: 700;
  transition: translate 0.15s;
}

.tools :global(svg) { width: 26px; height: 26px; }

.dab {
  position: absolute;
  top: 6px;
  right: 6px;
  width: 11px;
  height: 11px;
  border-radius: 50%;
  box-shadow: 0 0 0 1px #33292b55;
}

.colors button {
  width: 44px;
  height: 44px;
  border-radius: 46% 54% 50% 50% / 54% 48% 52% 46%;
  box-shadow: inset 0 -4px 0 #0000001c, 0 0 0 1px #33292b33;
  transition: translate 0.15s;
}

.tools button[aria-pressed=true] { background: #ffe28a; box-shadow: 0 0 0 3px var(--ink); translate: 0 -2px; }

.colors button[aria-pressed=true] {
  box-shadow: inset 0 0 0 3px var(--table), 0 0 0 3px var(--ink);
  translate: 0 -3px;
}

/* The tray has to keep its height when more tools appear, or the paper would jump. */
@media (max-width: 1160px) {
  .tray { flex-wrap: nowrap; gap: 14px; }
  .tools { flex: 0 1 auto; min-width: 0; gap: 5px; }
  .tools button { flex: 0 1 auto; min-width: 0; font-size: 0.72rem; }
  .colors { display: grid; grid-template-columns: repeat(6, auto); gap: 5px; }
  .colors button { width: 36px; height: 36px; }
}

@media (max-width: 640px) {
  .tray { flex-direction: column; align-items: stretch; gap: 10px; }
  .tools { justify-content: center; }
  .tools button { height: 56px; font-size: 0.66rem; }
  .dab { top: 4px; right: 4px; width: 9px; height: 9px; }
  .colors { justify-content: space-evenly; }
  .colors button { width: 46px; height: 38px; }
}

@media (max-height: 500px) and (min-width: 641px) {
  .tray { padding-top: 0; }
  .tools button { width: 46px; height: 44px; font-size: 0.6rem; }
  .tools :global(svg) { width: 20px; height: 20px; }
  .colors { display: flex; min-width: 0; gap: 4px; }
  .colors button { flex: 0 1 auto; min-width: 0; width: 34px; height: 34px; }
}
