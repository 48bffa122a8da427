.asking { display: flex; flex-flow: row wrap; align-items: center; gap: 0.3rem 0.5rem; max-width: none; margin: 0 0 -0.75rem; }
.asking > * { margin: 0; }

label {
  font: bold 0.72rem var(--font-typed);
  letter-spacing: 0.06em;
  text-transform: uppercase;
  color: var(--primary-text);
}

input { flex: 1 1 10rem; width: auto; min-width: 0; background: var(--paper); }
p { width: 100%; overflow-wrap: anywhere; font-size: 0.9rem; font-weight: 600; color: var(--primary-text); }

@media (width < 36rem) {
  label { width: 100%; }
}
