@import "stet/look";

@palette { color: #d9b36c; gray: warm }

:root {
  --velvet: #140d17;
  --gold: #e2c283;
  --hairline: rgb(226 194 131 / 0.16);
  --font-heading: "Iowan Old Style", "Palatino Linotype", Palatino, Georgia, "Liberation Serif", serif;
}

body { background: var(--velvet); }

.studio {
  display: grid;
  grid-template: auto minmax(0, 1fr) auto / minmax(0, 1fr);
  height: 100dvh;
  background: radial-gradient(ellipse 75% 70% at 50% 48%, #33203a, #1e1324 60%, var(--velvet));
}

.studio > header { padding: 0.75rem 1.25rem 0; }

h1 {
  margin: 0;
  color: var(--gold);
  font-size: 1.6rem;
  font-style: italic;
  font-weight: 400;
  line-height: 1.1;
  white-space: nowrap;
}

#totals {
  margin: 0;
  font-size: 0.8rem;
  font-variant-numeric: tabular-nums;
  white-space: nowrap;
}

.stage { position: relative; }

canvas {
  position: absolute;
  width: 100%;
  height: 100%;
  cursor: crosshair;
  touch-action: none;
  user-select: none;
}
