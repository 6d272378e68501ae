.controls {
  position: absolute;
  inset: auto 6px 10px;
  display: flex;
  justify-content: center;
  gap: 8px;
  font-weight: 700;
  white-space: nowrap;
  pointer-events: none;
}

.controls > * {
  min-height: 44px;
  border: 0;
  border-radius: 22px;
  background: var(--paper);
  box-shadow: 0 2px 0 #33292b30;
  font: inherit;
  pointer-events: auto;
}

.stepper { display: flex; align-items: center; }
.stepper button { width: 44px; height: 44px; border-radius: 22px; }

.controls > button { padding: 0 16px; }

/* It's as wide with each of its labels, so that the row doesn't shift under a finger. */
.controls > .baby-size { width: 8.5em; padding: 0; }

.controls > button[aria-pressed=true] { background: #ffe28a; box-shadow: 0 0 0 3px var(--ink); color: var(--ink); }

@media (max-width: 640px), (max-height: 500px) {
  .controls { bottom: 6px; gap: 6px; font-size: 0.85rem; }
  .controls > * { min-height: 36px; }
  .controls > button { padding: 0 10px; }
  .stepper button { width: 36px; height: 36px; min-height: 0; }
}

/* The row stays single, since the view leaves room for no more, so its buttons fold in two. */
@media (max-width: 480px), (max-width: 660px) and (max-height: 500px) {
  .controls { gap: 5px; font-size: 0.75rem; }
  .controls > * { min-height: 42px; }
  .controls > button { flex: 0 1 56px; flex-direction: column; gap: 1px; min-width: 0; padding: 0; border-radius: 16px; line-height: 1.15; }
  .controls > .baby-size { flex: none; width: 4.6em; white-space: normal; }
  .stepper { flex: none; }
}
