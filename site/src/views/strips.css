.strips { display: grid; gap: 1rem; }

.strip {
  display: grid;
  grid-template-columns: auto minmax(0, 1fr);
  gap: 0.6rem;
  align-items: start;
}

.exhibit {
  gap: 0.25rem;
  width: 3.25rem;
  height: var(--tile-height);
  padding: 0;
  font-family: var(--font-typed);
  background: var(--paper);
  box-shadow: 0 1px 2px #0003;
}

.exhibit:hover { color: var(--primary-text); }
.tape { display: flex; flex-wrap: wrap; row-gap: 0.3rem; user-select: none; }
.tiles { display: flex; flex-wrap: wrap; box-shadow: 0 2px 2px #0002; }

/* What's scrolled to stays clear of the bench, with room below for a run's second line. */
.exhibit, .tile { scroll-margin-block: calc(var(--bench-room) + 1rem) 5rem; }

.tile { flex: 1 0 auto; cursor: pointer; touch-action: manipulation; }
.tile.hinted { border-color: var(--ink); box-shadow: 0 -4px var(--gold), 0 4px var(--gold); text-decoration: underline 3px; }
.tile.ringed { position: relative; }

.tile.ringed::before {
  content: "";
  position: absolute;
  inset: 0;
  border: 2.5px solid;
  border-radius: 50%;
}

.tile:where(:not(.sounding)):hover { background: oklch(97% 0.04 var(--hue)); }
.tile[aria-pressed="true"] { color: #fff; background: oklch(38% 0.1 var(--hue)); }
.tile:focus-visible { outline: 3px solid var(--foreground); outline-offset: 0; z-index: 1; }

.spelling {
  display: block;
  padding: 0.2rem 0.25rem 0;
  border-left: 1px solid var(--input);
  font: 0.75rem/1.1 var(--font-typed);
  text-transform: uppercase;
  color: var(--muted-foreground);
}

@media (prefers-reduced-motion: no-preference) {
  .tape { animation: appear 600ms ease-out; }
}

@keyframes appear {
  from { opacity: 0; }
}

@media (width < 36rem) {
  .strip { --tile-width: 1.9rem; gap: 0.4rem; }
  .exhibit { width: 2.6rem; }
}
