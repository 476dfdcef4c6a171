.dock {
  display: grid;
  grid-area: 3 / 1;
  grid-template-columns: minmax(0, 1fr);
  justify-items: center;
  gap: 0.5rem;
  padding: 0 0.5rem 0.9rem;
}

/* The trays shrink and don't wrap, since a second row would resize the canvas between the views. */
.trays {
  display: flex;
  justify-content: center;
  gap: 0.4rem 0.75rem;
  max-width: 100%;
  min-height: 4rem;
}

.tray {
  display: flex;
  align-items: center;
  min-width: 0;
  padding: 0.3rem;
  border: 1px solid var(--hairline);
  border-radius: 1rem;
  background: rgb(255 255 255 / 0.04);
}

.dyes { padding-inline: 0.5rem; }

.swatch {
  flex: 0 1 auto;
  width: 2.35rem;
  min-width: 0;
  padding: 3px;
  border: 2px solid transparent;
  border-radius: 50%;
}

.swatch svg {
  display: block;
  width: 100%;
  height: auto;
  border-radius: 50%;
  background: linear-gradient(var(--tip), var(--middle), var(--base));
}

.swatch[aria-pressed="true"] { border-color: var(--gold); }

.tool {
  display: grid;
  flex: 0 1 auto;
  justify-items: center;
  gap: 0.15rem;
  width: 3.7rem;
  min-width: 0;
  padding: 0.4rem 0 0.3rem;
  border-radius: 0.7rem;
  color: var(--muted-foreground);
  font-size: 0.75rem;
}

.tool :global(svg) {
  width: 1.2rem;
  height: 1.2rem;
}

.tool:hover { color: var(--foreground); }

.tool[aria-pressed="true"] {
  background: var(--gold);
  color: var(--velvet);
}

/* Its height is fixed, so that a change of words doesn't resize the canvas. */
#hint {
  display: grid;
  align-items: center;
  height: 1.5rem;
  margin: 0;
  color: #e6dbd0;
  font: italic 1.1rem/1.1 var(--font-heading);
  text-align: center;
  text-wrap: balance;
}

.whirl {
  display: flex;
  align-items: center;
  align-self: center;
  gap: 0.6rem;
  width: auto;
  padding: 0.7rem 2.2rem;
  border-radius: 2rem;
  background: var(--gold);
  color: var(--velvet);
  font: italic 1.35rem var(--font-heading);
}

.whirl:disabled { opacity: 0.35; }

.fold {
  align-self: center;
  padding: 0.7rem 1.2rem;
  font: italic 1.1rem var(--font-heading);
}

.fold[aria-expanded="true"] { background: var(--hairline); }

@media (orientation: landscape) {
  .beside-panel { margin-right: var(--panel-width); }
}

@media (max-width: 760px) {
  #hint {
    height: 2.3rem;
    font-size: 1rem;
  }

  .trays {
    flex-wrap: wrap;
    min-height: 7.5rem;
  }
}

/* A phone on its side has no height to spare, so the trays squeeze into one row. */
@media (max-height: 480px) {
  .dock {
    gap: 0.1rem;
    padding-bottom: 0.3rem;
  }

  #hint {
    height: 1.3rem;
    font-size: 0.9rem;
  }

  .beside-panel #hint { font-size: min(0.9rem, 2.2vw); }

  .trays {
    flex-wrap: nowrap;
    min-height: 3.3rem;
  }

  .tray { padding-block: 0; }
}
