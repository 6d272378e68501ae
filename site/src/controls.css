.controls {
  position: absolute;
  inset: auto 6px 10px;
  display: flex;
  justify-content: center;
  gap: 8px;
  font-weight: 700;
  white-space: nowrap;
  pointer-events: none;
}

.controls > * {
  min-height: 44px;
  border: 0;
  border-radius: 22px;
  background: var(--paper);
  box-shadow: 0 2px 0 #33292b30;
  font: inherit;
  pointer-events: auto;
}

.stepper { display: flex; align-items: center; }
.stepper button { width: 44px; height: 44px; border-radius: 22px; }

.controls > button { padding: 0 16px; }
.controls > button[aria-pressed=true] { background: #ffe28a; box-shadow: 0 0 0 3px var(--ink); color: var(--ink); }

@media (max-width: 640px), (max-height: 500px) {
  .controls { bottom: 6px; gap: 6px; font-size: 0.85rem; }
  .controls > * { min-height: 36px; }
  .controls > button { padding: 0 10px; }
  .stepper button { width: 36px; height: 36px; min-height: 0; }
}
