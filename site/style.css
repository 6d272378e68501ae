@import "stet/look";

@palette { color: #d9532c; gray: warm }

:root {
  --radius: 14px;
  --font-size: 16px;
  --font-sans: ui-rounded, "SF Pro Rounded", Nunito, "Trebuchet MS", system-ui, sans-serif;
  --font-heading: var(--font-sans);
  --ink: #33292b;
  --paper: #fffdf7;
  --table: #fbeed5;
}

body { background: var(--table); }

.studio {
  display: grid;
  grid-template: auto minmax(0, 1fr) auto / minmax(0, 1fr);
  gap: 10px;
  height: 100dvh;
  padding: 10px 16px;
  background: var(--table);
  color: var(--ink);
  user-select: none;
  -webkit-user-select: none;
}

.studio > header { display: flex; align-items: center; gap: 6px; }
.studio > header svg { width: 20px; height: 20px; }
.studio > header button { min-width: 44px; min-height: 44px; font-weight: 700; }
.studio > header button:not(.primary, .ghost, :hover) { background: var(--paper); }

h1 { margin: 0 auto 0 4px; font-size: 1.6rem; font-weight: 800; white-space: nowrap; }

/* Its rows are for the notices, the family and the buttons. The stage lies under all three. */
.easel {
  position: relative;
  display: grid;
  grid-template: 56px minmax(0, 1fr) 56px / minmax(0, 1fr);
  overflow: hidden;
  border-radius: 22px;
  background: var(--paper);
  box-shadow: 0 0 0 3px var(--ink), 0 6px 0 3px #33292b22;
}

#stage {
  position: absolute;
  inset: 0;
  width: 100%;
  height: 100%;
  cursor: crosshair;
  touch-action: none;
}

.clearing { grid-row: 2; }

.notices {
  position: relative;
  grid-row: 1;
  align-self: start;
  margin: 12px 12px 0;
  display: grid;
  justify-items: center;
  gap: 4px;
  pointer-events: none;
}

.suggestion { fill: none; stroke: #33292b2a; stroke-width: 14; stroke-linecap: round; stroke-dasharray: 0 34; }

dialog { width: min(32rem, 100vw - 24px); max-width: none; }

@media (max-width: 860px) {
  .caption { display: none; }
}

@media (max-width: 640px), (max-height: 500px) {
  .studio { gap: 8px; padding: 6px 10px 8px; }
  .studio > header { gap: 2px; }
  .studio > header button { min-width: 38px; min-height: 38px; padding: 0 8px; }
  .notices { margin-top: 6px; }
  h1 { font-size: 1rem; line-height: 1.05; white-space: normal; }

  /* There's room for the longest prompt, so that the view keeps still. A legend may take more. */
  .easel { grid-template-rows: minmax(var(--prompt-room, 56px), auto) minmax(0, 1fr) var(--button-room, 56px); }
}

@media (max-width: 480px) {
  .easel { --prompt-room: 76px; }
}

@media (max-height: 500px) {
  .easel { --prompt-room: 58px; --button-room: 48px; }
  .notices { margin: 4px 6px 0; gap: 2px; }
}

@media (max-height: 500px) and (min-width: 560px) {
  .easel { --prompt-room: 42px; }
}

/* A phone that's held sideways has no height to spare, so the bar and the colors go at the sides. */
@media (max-height: 500px) and (orientation: landscape) {
  .studio { grid-template: minmax(0, 1fr) auto / auto minmax(0, 1fr) auto; gap: 9px 8px; padding: 7px 6px 5px; }
  .studio > header { grid-row: 1 / -1; flex-direction: column; justify-content: space-between; max-height: 300px; }
  .studio > header button { flex-direction: column; gap: 0; width: 42px; padding: 2px 0; font-size: 0.65rem; }
  .caption { display: none; }
  h1 { position: absolute; width: 1px; height: 1px; overflow: hidden; clip-path: inset(50%); }
}

@media (prefers-reduced-motion: no-preference) {
  .meadow { animation: appear 0.9s; }
}

@keyframes appear {
  from { opacity: 0; }
}
