.strips { display: grid; gap: 0.75rem; }

.strip {
  display: grid;
  grid-template-columns: auto minmax(0, 1fr);
  gap: 0.6rem;
  align-items: start;
}

.exhibit { width: 3.25rem; height: var(--tile-height); padding: 0; gap: 0.25rem; font-family: var(--font-typed); }
.tape { display: flex; flex-wrap: wrap; row-gap: 0.3rem; user-select: none; }
.tiles { display: flex; box-shadow: 0 2px 2px #0002; }

/* The margin stops a tile from being scrolled to a place behind the bench. */
.tile { flex: 1 0 auto; scroll-margin: 20rem 0 3rem; cursor: pointer; touch-action: manipulation; }
.tile.hinted { border-color: var(--ink); box-shadow: 0 -4px var(--gold), 0 4px var(--gold); text-decoration: underline 3px; }
.tile:hover { background: oklch(97% 0.04 var(--hue)); }
.tile[aria-pressed="true"] { color: #fff; background: oklch(38% 0.1 var(--hue)); }
.tile:focus-visible { outline: 3px solid var(--foreground); outline-offset: 0; z-index: 1; }

.spelling {
  display: block;
  padding: 0.2rem 0.25rem 0;
  border-left: 1px solid var(--input);
  font: 0.75rem/1.1 var(--font-typed);
  text-transform: uppercase;
  color: var(--muted-foreground);
}

@media (prefers-reduced-motion: no-preference) {
  .tape { animation: unroll 600ms ease-out; }
}

@keyframes unroll {
  from { opacity: 0; }
}
