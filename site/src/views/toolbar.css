.toolbar { display: flex; flex-wrap: wrap; align-items: center; gap: 0.25rem 1rem; }
.tools { display: flex; margin-left: auto; }
small { margin-left: 0.3rem; font: 0.7rem var(--font-typed); }

@media (width < 36rem) {
  .toolbar { column-gap: 0; }
  .toolbar :global([role="tab"]) { flex-direction: column; gap: 0; font-size: 0.8rem; }
}
