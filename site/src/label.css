aside {
  position: absolute;
  top: 0.5rem;
  right: 1.25rem;
  display: grid;
  gap: 3px;
  width: 15.5rem;
  padding: 0.65rem 0.85rem 0.45rem;
  border: 1px solid var(--hairline);
  border-radius: 0.8rem;
  background: rgb(20 13 23 / 0.7);
  color: var(--muted-foreground);
  font-size: 0.8rem;
  font-variant-numeric: tabular-nums;
  pointer-events: none;
}

h2 {
  margin: 0;
  color: var(--foreground);
  font: italic 1.2rem var(--font-heading);
}

p { margin: 0 0 0.25rem; }

svg {
  width: 100%;
  height: 0.6rem;
  fill: var(--gold);
}

rect:nth-of-type(even) { opacity: 0.65; }

.ruffled { fill: #ff7d94; }

.ends {
  display: flex;
  justify-content: space-between;
  font-size: 0.7rem;
}

/* On a small screen the label shrinks to a strip, so that it hides little of the table. */
@media (max-width: 640px), (max-height: 480px) {
  aside {
    padding: 0;
    border: 0;
    background: none;
    text-shadow: 0 0 4px var(--velvet);
  }

  h2 { font-size: 1rem; }

  svg { height: 0.25rem; }

  .ends { display: none; }
}

@media (max-width: 640px) {
  aside {
    inset-inline: 0;
    margin-inline: auto;
    text-align: center;
  }
}
