.feather {
  display: grid;
  flex: 1;
  grid-template: "picture name steps" "picture places places" / auto minmax(0, 1fr) auto;
  align-items: center;
  gap: 0.15rem 0.5rem;
  min-width: 0;
}

canvas {
  grid-area: picture;
  width: 3.25rem;
  height: 3.25rem;
}

p {
  grid-area: name;
  min-height: 1.7rem;
  margin: 0;
  align-content: center;
  line-height: 1.15;
}

b {
  margin-right: 0.2rem;
  font-weight: 500;
}

small {
  color: var(--muted-foreground);
  font-size: 0.75rem;
  white-space: nowrap;
}

.steps {
  display: flex;
  grid-area: steps;
}

.places {
  display: flex;
  grid-area: places;
  border: 1px solid var(--hairline);
  border-radius: 0.5rem;
}

button {
  display: grid;
  place-items: center;
  height: 1.7rem;
  padding: 0;
  border-radius: 0.45rem;
  color: var(--muted-foreground);
  font-size: 0.75rem;
  outline-offset: -1px;
}

.places button { flex: 1; }

button:hover { color: var(--foreground); }

.steps button {
  width: 2rem;
  color: var(--gold);
}

button[aria-pressed="true"] {
  background: var(--hairline);
  color: var(--gold);
}

/* The panel is at its narrowest on a small phone that's on its side. */
@media (max-width: 700px) and (orientation: landscape) {
  .feather { grid-template-areas: "picture name steps" "places places places"; }

  canvas {
    width: 2rem;
    height: 2rem;
  }
}
