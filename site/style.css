@import "stet/look";

@palette { color: #a765c9 }

:root {
  --velvet: #140d17;
  --plum: #261930;
  --gold: #e2c283;
  --faint-gold: rgb(226 194 131 / 0.5);
  --hairline: rgb(226 194 131 / 0.16);
  --font-heading: "Iowan Old Style", "Palatino Linotype", Palatino, Georgia, "Liberation Serif", serif;
}

body { background: var(--velvet); }

.studio {
  --panel-width: min(24rem, 45vw);
  --panel-height: 56%;

  display: grid;
  grid-template: auto minmax(0, 1fr) auto / minmax(0, 1fr);
  height: 100dvh;
  background: radial-gradient(ellipse 75% 70% at 50% 48%, #33203a, #1e1324 60%, var(--velvet));
}

/* There's text just above and below, so the focus ring goes inside. */
.stage {
  position: relative;
  grid-area: 2 / 1;
  margin: 0;
  padding: 0;
  outline-offset: -4px;
}

.stage canvas {
  position: absolute;
  width: 100%;
  height: 100%;
  mask-image: linear-gradient(transparent, black 14px calc(100% - 14px), transparent);
  outline: none;
  cursor: crosshair;
  touch-action: none;
  user-select: none;
}

/* The fingertip is a ring, about as wide as what it touches. */
canvas.tool-preen {
  cursor: url("data:image/svg+xml,%3Csvg xmlns='http://www.w3.org/2000/svg' width='52' height='52'%3E%3Ccircle cx='26' cy='26' r='24' fill='%23ffffff18' stroke='%23e2c283' stroke-width='1.5'/%3E%3C/svg%3E") 26 26, pointer;
}

canvas.tool-bend { cursor: grab; }
canvas.tool-move { cursor: move; }
canvas.tool-copy { cursor: copy; }
canvas.tool-pluck { cursor: pointer; }
canvas.mode-fan { cursor: grab; }

/* The part of the canvas that the fan may fill. */
#room {
  position: absolute;
  inset: 0;
  visibility: hidden;
}

.unfolded #room { inset: 0 var(--panel-width) 0 0; }

@media (orientation: portrait) {
  .unfolded #room { inset: 0 0 var(--panel-height); }
}

#panel h3 {
  margin: 0;
  font: italic 1.15rem/1.75rem var(--font-heading);
}

.pill {
  display: flex;
  align-items: center;
  gap: 0.4rem;
  width: auto;
  padding: 0.35rem 0.9rem;
  border: 1px solid var(--faint-gold);
  border-radius: 2rem;
  color: var(--gold);
}

.pill[aria-pressed="true"] {
  background: var(--gold);
  color: var(--velvet);
}

/* #notices has Stet's own messages, such as that a change couldn't be saved. */
dialog, .toast, #notices {
  --ring: var(--gold);
  --border: var(--hairline);

  border: 1px solid var(--faint-gold);
  border-radius: 1rem;
  background: var(--plum);
  color: var(--gold);
}

dialog::backdrop { background: rgb(20 13 23 / 0.65); }

dialog h2 { font: italic 1.4rem var(--font-heading); }

dialog :is(p, dt) { color: #e6dbd0; }

:is(dialog, .toast) kbd {
  border-color: var(--faint-gold);
  color: var(--gold);
}

:is(dialog, .toast) button:where(:not(.toast-dismiss)) {
  padding-inline: 1.2rem;
  border: 1px solid var(--faint-gold);
  border-radius: 2rem;
  background: none;
  color: var(--gold);
}

dialog button.danger {
  background: var(--gold);
  color: var(--velvet);
}

.toast-dismiss {
  background: none;
  color: var(--gold);
}

.toasts { --toasts-inset: auto 1rem 9.5rem auto; }

/* A toast that stays mustn't cover the panel. */
@media (orientation: landscape) {
  .studio:has(#panel) .toasts { --toasts-inset: auto calc(var(--panel-width) + 1rem) 9.5rem auto; }
}

@media (orientation: portrait) {
  .studio:has(#panel) .toasts { --toasts-inset: 6.5rem 1rem auto auto; }
}

/* The dock is taller here, and a toast that stays mustn't cover its hint. */
@media (max-width: 760px) and (min-height: 481px) {
  .toasts { --toasts-inset: auto 1rem 11.5rem auto; }
}
