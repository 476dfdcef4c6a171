/* Its height is fixed, so that a refusal moves nothing out from under a click. */
.heading {
  z-index: 1;
  display: flex;
  align-items: center;
  justify-content: space-between;
  gap: 0.75rem;
  height: 1.75rem;
}

h3 { flex: none; }

.refusal {
  margin: 0;
  color: #ff9fb0;
  font-size: 0.75rem;
  line-height: 1.15;
  text-align: end;
}

.fields {
  z-index: 1;
  display: flex;
  flex-wrap: wrap;
  justify-content: space-between;
  gap: 0.4rem;
}

label {
  display: flex;
  align-items: center;
  gap: 0.3rem;
  color: var(--muted-foreground);
  font-size: 0.8rem;
  font-weight: 400;
}

/* A phone zooms in on a field whose text is any smaller. */
input {
  width: 2.6rem;
  height: 2rem;
  min-height: 0;
  padding: 0;
  border-color: var(--faint-gold);
  background: var(--velvet);
  color: var(--gold);
  font-size: 16px;
  text-align: center;
}

input::selection {
  background: var(--gold);
  color: var(--velvet);
}
