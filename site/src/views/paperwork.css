h2 {
  margin: 0;
  font: bold 0.72rem var(--font-typed);
  letter-spacing: 0.06em;
  text-transform: uppercase;
  color: var(--primary-text);
}

sup { font-size: 0.7rem; line-height: 0; color: var(--primary-text); }
.at-par { font-size: 0.9rem; color: light-dark(#b07800, var(--gold)); }
