header {
  display: grid;
  grid-template: "title modes commands" / 1fr auto 1fr;
  align-items: center;
  gap: 0.4rem;
  padding: 0.75rem 1.25rem 0;
}

hgroup { grid-area: title; }

h1 {
  margin: 0;
  color: var(--gold);
  font-size: 1.6rem;
  font-style: italic;
  font-weight: 400;
  line-height: 1.1;
  white-space: nowrap;
}

#totals {
  margin: 0;
  font-size: 0.8rem;
  font-variant-numeric: tabular-nums;
  white-space: nowrap;
}

.modes { grid-area: modes; }

.modes :global([role="tab"]) {
  padding-inline: 0.9rem;
  font: italic 1.2rem var(--font-heading);
}

.commands {
  display: flex;
  grid-area: commands;
  justify-content: end;
}

@media (max-width: 640px) {
  header {
    grid-template: "title commands" "modes modes" / minmax(0, 1fr) auto;
    padding: 0.6rem 0.4rem 0 0.8rem;
  }

  h1 { font-size: 1.3rem; }

  .modes { justify-self: center; }
}
