@import "stet/look";

@palette { color: #d9b36c; gray: warm }

:root {
  --velvet: #140d17;
  --gold: #e2c283;
  --hairline: rgb(226 194 131 / 0.16);
  --font-heading: "Iowan Old Style", "Palatino Linotype", Palatino, Georgia, "Liberation Serif", serif;
}

body { background: var(--velvet); }

.studio {
  display: grid;
  grid-template: auto minmax(0, 1fr) auto / minmax(0, 1fr);
  height: 100dvh;
  background: radial-gradient(ellipse 75% 70% at 50% 48%, #33203a, #1e1324 60%, var(--velvet));
}

.stage { position: relative; }

canvas {
  position: absolute;
  width: 100%;
  height: 100%;
  cursor: crosshair;
  touch-action: none;
  user-select: none;
}
