#panel {
  --background: var(--velvet);
  --border: var(--hairline);
  --card: #1d1324;
  --accent: var(--hairline);
  --primary: var(--gold);
  --ring: var(--gold);

  position: relative;
  display: grid;
  grid-area: 2 / 1 / 4 / 2;
  grid-template: auto minmax(0, 1fr) / minmax(0, 1fr);
  justify-self: end;
  width: calc(var(--panel-width) - 0.75rem);
  margin: 0.5rem 0.75rem 0.75rem 0;
  overflow: hidden;
  border: 1px solid var(--hairline);
  border-radius: 1rem;
  background: var(--plum);
  font-size: 0.85rem;
}

.title {
  display: flex;
  align-items: center;
  justify-content: space-between;
  padding: 0.5rem 0.75rem;
  border-bottom: 1px solid var(--hairline);
}

h2 {
  margin: 0;
  color: var(--gold);
  font: italic 1.3rem var(--font-heading);
}

.parts {
  position: relative;
  overflow-y: auto;
  overscroll-behavior: contain;
  scroll-padding-block: 0.5rem;
  scrollbar-color: var(--faint-gold) transparent;
  scrollbar-width: thin;
}

.part {
  display: grid;
  grid-template-columns: minmax(0, 1fr);
  gap: 0.4rem;
  padding: 0.4rem 0.75rem 0.7rem;
}

.part + .part { border-top: 1px solid var(--hairline); }

/* A list reaches up behind its heading, so that a feather that's dropped there joins this tier. */
.feathers {
  margin-top: calc(-1 * var(--above));
  padding-top: var(--above);
}

.part { --above: 2.15rem; }
.part:has(:global(input)) { --above: 4.55rem; }

.feathers :global(.sortable-row) {
  gap: 0.1rem;
  padding: 0.3rem 0.4rem 0.35rem 0.15rem;
  border-radius: 0.7rem;
}

.feathers:not(:has(:global(li)))::before {
  padding: 0.6rem;
  border: 1px dashed var(--hairline);
  border-radius: 0.7rem;
  color: var(--muted-foreground);
  content: "No feathers";
  text-align: center;
}

@media (orientation: portrait) {
  #panel {
    grid-area: 2 / 1;
    align-self: end;
    justify-self: center;
    width: min(100% - 1rem, 32rem);
    height: calc(var(--panel-height) - 0.25rem);
    margin: 0 0 0.25rem;
  }
}
