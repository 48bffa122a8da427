.asking {
  display: flex;
  flex-flow: row wrap;
  align-items: center;
  gap: 0.3rem 0.5rem;
  max-width: none;
  margin: 0 0 -1rem;
}

.asking > * { margin: 0; }

label {
  font: bold 0.72rem var(--font-typed);
  letter-spacing: 0.06em;
  text-transform: uppercase;
  color: var(--primary-text);
}

input { flex: 1 1 10rem; width: auto; min-width: 0; background: var(--paper); }
.asking > button { background: var(--paper); box-shadow: 0 1px 2px #0003; }
.others { display: flex; flex-wrap: wrap; }

p {
  width: 100%;
  overflow-wrap: anywhere;
  font-size: 0.9rem;
  font-weight: 600;
  color: var(--primary-text);
}

.vocabulary { width: 46rem; max-width: calc(100vw - 1.5rem); }
header { display: flex; flex-wrap: nowrap; align-items: center; justify-content: space-between; gap: 1rem; }

ul {
  display: grid;
  grid-template-columns: repeat(auto-fill, minmax(7.5rem, 1fr));
  margin: 0.5rem 0 0;
  padding: 0;
  list-style: none;
}

li { margin: 0; }
li button { justify-content: start; width: 100%; }

@media (width < 36rem) {
  label, .others { width: 100%; }
}
