.rows {
  background: none;
  font-size: 0.8rem;
}

.rows :global(:is(table, thead, tr, th, td)) {
  height: auto;
  border-color: var(--hairline);
  background: none;
  box-shadow: none;
}

.rows :global(:is(th, td)) { padding: 0.35rem 0.2rem; }

/* Count is set to the right and Dye to the left, so they need more room between them. */
.rows :global(:is(th, td):nth-child(2)) { padding-left: 1rem; }

/* The words wrap, so that a phone cuts off no number. */
.rows :global(:is(th, td, th *)) { white-space: normal; }

#total {
  margin: 0;
  color: var(--gold);
  font: italic 1.15rem var(--font-heading);
}

button { white-space: nowrap; }

button:disabled { opacity: 0.35; }
