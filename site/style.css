@import "stet/look";

@palette { color: #e8b04e; gray: warm }

:root {
  --font-heading: "Iowan Old Style", "Palatino Linotype", Palatino, Georgia, serif;
  --radius: 10px;
  --bar: #17120f;
  --edge: #33291f;
  --sugar: #ffd27a;
}

body { margin: 0; }

.app {
  display: grid;
  grid-template: auto minmax(0, 1fr) auto / minmax(0, 1fr);
  height: 100dvh;
  background: var(--bar);
}

/* The bars above and below the picture */

.top, .dock {
  display: flex;
  align-items: center;
  gap: 0.25rem 1rem;
  padding: 0.4rem 1rem;
}

.top h1 {
  margin: 0 auto 0 0;
  font-size: 1.2rem;
  font-weight: 500;
  letter-spacing: 0.01em;
  color: #f3e6c8;
}

.dock { border-top: 1px solid var(--edge); }

.reach {
  display: flex;
  align-items: center;
  gap: 0.6rem;
}

.reach input { width: 7rem; }

.figures {
  display: flex;
  gap: 1.25rem;
  margin: 0 0 0 auto;
  text-align: right;
  white-space: nowrap;
}

.figures div { display: block; }
.figures dt { font-size: 0.7rem; color: var(--muted-foreground); }
.figures dd { margin: 0; line-height: 1.15; font-variant-numeric: tabular-nums; }

/* The picture */

.scene { position: relative; overflow: clip; background: #0b090c; }

.stage, .stage canvas {
  position: absolute;
  inset: 0;
  width: 100%;
  height: 100%;
}

.stage { cursor: crosshair; touch-action: none; user-select: none; }
