.steps {
  display: grid;
  grid-template-columns: repeat(auto-fit, minmax(11rem, 1fr));
  gap: 1rem 1.75rem;
  margin: 1rem 0;
  padding: 1.5rem 0 0;
  border-top: 2px dashed color-mix(in srgb, var(--input) 45%, transparent);
  list-style: none;
  counter-reset: step;
}

.steps li { margin: 0; color: var(--muted-foreground); counter-increment: step; }
.steps h3::before { content: counter(step) ". "; color: var(--primary-text); }
h3 { margin: 0 0 0.3rem; font: italic bold 1.35rem var(--font-heading); color: var(--foreground); }

.help { width: 46rem; max-width: calc(100vw - 1.5rem); }
header { display: flex; align-items: center; justify-content: space-between; gap: 1rem; }

.sounds { columns: 6rem; margin: 0 0 1rem; padding: 0; list-style: none; }
.sounds li { margin: 0; }
code { display: inline-block; width: 4ch; padding: 0; font: bold 1em var(--font-typed); background: none; }
