@import "stet/look";

@palette { color: #e8b04e; gray: warm }

:root {
  --font-heading: "Iowan Old Style", "Palatino Linotype", Palatino, Georgia, serif;
  --radius: 10px;
  --bar: #17120f;
  --edge: #33291f;
  --sugar: #ffd27a;
}

body { margin: 0; }

.app {
  display: grid;
  grid-template: auto minmax(0, 1fr) auto / minmax(0, 1fr);
  height: 100dvh;
  background: var(--bar);
}

/* The bars above and below the picture */

.top, .dock {
  display: flex;
  align-items: center;
  gap: 0.25rem 1rem;
  padding: 0.4rem 1rem;
}

.top h1 {
  margin: 0 auto 0 0;
  font-size: 1.2rem;
  font-weight: 500;
  letter-spacing: 0.01em;
  color: #f3e6c8;
}

.top { gap: 0.15rem; }
.dock { border-top: 1px solid var(--edge); }

.tools { display: flex; gap: 0.15rem; }
.tools [aria-pressed="true"] { background: var(--sugar); color: #33230a; }

.reach {
  display: flex;
  align-items: center;
  gap: 0.6rem;
}

.reach input { width: 7rem; }

.figures {
  display: flex;
  gap: 1.25rem;
  margin: 0 0 0 auto;
  text-align: right;
  white-space: nowrap;
}

.figures div { display: block; }
.figures dt { font-size: 0.7rem; color: var(--muted-foreground); }
.figures dd { margin: 0; line-height: 1.15; font-variant-numeric: tabular-nums; }

/* The picture */

.scene { position: relative; overflow: clip; background: #0b090c; touch-action: none; }

.stage, .stage canvas {
  position: absolute;
  inset: 0;
  width: 100%;
  height: 100%;
}

.stage { cursor: crosshair; user-select: none; }
.stage.moving { cursor: grab; }
.stage:focus-visible { outline: none; }
.stage:focus-visible::after { content: ""; position: absolute; inset: 0; border: 1px solid var(--sugar); }

.tag {
  position: absolute;
  translate: -50% -100%;
  transform-origin: bottom;
  gap: 0.3rem;
  min-height: 0;
  height: 1.6rem;
  width: 3.7rem;
  margin-top: -0.45rem;
  padding: 0;
  border: 0;
  border-radius: 1rem;
  font-size: 0.8rem;
  font-variant-numeric: tabular-nums;
  box-shadow: 0 1px 4px rgb(0 0 0 / 0.35);
  transition: background-color 0.3s;
}

.tag.sun { background: #ffe3a0; color: #4a3208; }
.tag.shade { background: #33405a; color: #e6ecf7; }
.tag.hungry { background: #9c3b22; color: #fff1e8; }
.tag:hover { filter: brightness(1.12); }

.toasts { --toasts-inset: auto 0.5rem 6.2rem auto; }

.hint {
  position: absolute;
  inset: auto 8rem 0.6rem;
  width: fit-content;
  margin: 0 auto;
  padding: 0.4rem 1rem;
  border: 1px solid var(--edge);
  border-radius: 1.1rem;
  background: rgb(23 18 15 / 0.85);
  color: #f3e6c8;
  text-align: center;
  text-wrap: balance;
  pointer-events: none;
  transition: opacity 0.3s;
}

.hint.hushed { opacity: 0.15; }

/* When there's nothing to mend, the hint gets out of the picture's way. */
.hint.passing { animation: vanish 1s 9s forwards; }
@keyframes vanish { to { opacity: 0; } }

/* Help */

.help { width: 34rem; }
.help h2 { font-family: var(--font-heading); font-weight: 500; font-size: 1.4rem; outline: none; }
.help .shortcuts { display: grid; grid-template-columns: 1fr 1fr; gap: 0 2rem; }

.legend { display: grid; gap: 0.7rem; padding: 0; list-style: none; }
.legend li { display: grid; grid-template-columns: 2.5rem 1fr; gap: 0.9rem; margin: 0; }

.swatch { margin: 0.65em auto 0; width: 100%; height: 3px; border-radius: 6px; }
.swatch.root { background: #a8603c; }
.swatch.hair { height: 1px; background: rgb(200 226 230 / 0.6); }
.swatch.stone { margin-top: 0.3em; width: 1.2em; height: 1em; border-radius: 50%; background: #626470; }
.swatch.wet { height: 4px; background: #3fb4ff; }
.swatch.cord { height: 6px; background: #f7c164; }
.swatch.spark { width: 7px; height: 7px; background: #fffef6; box-shadow: 0 0 6px 4px rgb(255 170 40 / 0.6); }

/* Smaller windows */

@media (width < 1140px) {
  .dock { gap: 0.25rem 0.6rem; padding-inline: 0.6rem; }
  .reach input { width: 5rem; }
  .figures { gap: 0.8rem; }
  .toasts { --toasts-inset: auto 0.5rem 7.6rem auto; }

  .tools button:has(span) {
    flex-direction: column;
    gap: 0;
    min-height: 0;
    padding: 0.2rem 0.35rem;
    font-size: 0.7rem;
  }
}

@media (width < 760px) {
  .top { padding-inline: 0.7rem 0.3rem; gap: 0; }
  .top h1 { font-size: 0.95rem; line-height: 1.1; }
  .dock { flex-wrap: wrap; justify-content: space-between; gap: 0.25rem; }
  .hint { left: 0.5rem; padding-inline: 0.7rem; font-size: 0.75rem; }
  .reach { order: 1; font-size: 0.8rem; }
  .figures { order: 2; }
  .figures div:first-child, .figures div:last-child { display: none; }

  /* The hint can take any number of lines here, so notices go at the other end of the picture. */
  .toasts { --toasts-inset: 3.3rem 0.5rem auto auto; }
}

/* On an upright phone, the tools have a row to themselves. */
@media (width < 640px) {
  .tools:first-child { width: 100%; }
  .tools:first-child button { flex: 1; }
  .reach { flex: 1; }
  .reach input { flex: 1; width: 0; max-width: 7rem; }
}
