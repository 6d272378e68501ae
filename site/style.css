@import "stet/look";

@palette { color: #d9532c; gray: warm }

:root {
  --radius: 14px;
  --font-size: 16px;
  --font-sans: ui-rounded, "SF Pro Rounded", Nunito, "Trebuchet MS", system-ui, sans-serif;
  --font-heading: var(--font-sans);
  --ink: #33292b;
  --paper: #fffdf7;
  --table: #fbeed5;
}

body { background: var(--table); }

.studio {
  display: grid;
  grid-template: auto minmax(0, 1fr) auto / minmax(0, 1fr);
  gap: 10px;
  height: 100dvh;
  padding: 10px 16px;
  background: var(--table);
  color: var(--ink);
  user-select: none;
  -webkit-user-select: none;
}

.studio > header { display: flex; align-items: center; gap: 6px; }
.studio > header svg { width: 20px; height: 20px; }
.studio > header button { min-width: 44px; min-height: 44px; font-weight: 700; }
.studio > header button:not(.primary, .ghost, :hover) { background: var(--paper); }

h1 { margin: 0 auto 0 4px; font-size: 1.6rem; font-weight: 800; white-space: nowrap; }

.easel {
  position: relative;
  overflow: hidden;
  border-radius: 22px;
  background: var(--paper);
  box-shadow: 0 0 0 3px var(--ink), 0 6px 0 3px #33292b22;
}

#stage {
  position: absolute;
  inset: 0;
  width: 100%;
  height: 100%;
  cursor: crosshair;
  touch-action: none;
}

.notices {
  position: absolute;
  inset: 12px 12px auto;
  display: grid;
  justify-items: center;
  gap: 4px;
  pointer-events: none;
}

.suggestion { fill: none; stroke: #33292b2a; stroke-width: 14; stroke-linecap: round; stroke-dasharray: 0 34; }

dialog { width: min(32rem, 100vw - 24px); max-width: none; }

@media (max-width: 860px) {
  .caption { display: none; }
}

@media (max-width: 640px), (max-height: 500px) {
  .studio { gap: 8px; padding: 6px 10px 8px; }
  .studio > header { gap: 2px; }
  .studio > header button { min-width: 38px; min-height: 38px; padding: 0 8px; }
  .notices { top: 6px; }
  h1 { font-size: 1rem; line-height: 1.05; white-space: normal; }
}

@media (prefers-reduced-motion: no-preference) {
  .meadow { animation: appear 0.9s; }
}

@keyframes appear {
  from { opacity: 0; }
}
