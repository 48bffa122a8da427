.needs { flex: 1 1 0; min-width: min(100%, 16rem); }
.wanted { display: flex; gap: 2px; margin: 0; padding: 0; list-style: none; }
li { width: var(--tile-width); margin: 0; }
button { display: block; width: 100%; text-align: center; }
small { display: block; font-size: 0.7rem; }

b {
  display: block;
  border: 1.5px dashed var(--input);
  border-radius: 0.3rem;
  font: bold 1rem/2.1rem var(--font-typed);
}

button:hover b { border-color: var(--foreground); }
.matched b { border-color: transparent; color: var(--paper); background: var(--green); }

/* It has the same ring as the tiles that it marks. */
[aria-pressed="true"] b { border: 1.5px solid; border-radius: 50%; box-shadow: inset 0 0 0 1px; }

.finding {
  overflow: hidden;
  margin: 0;
  font-size: 0.75rem;
  line-height: 1.25;
  text-overflow: ellipsis;
  white-space: nowrap;
  color: var(--muted-foreground);
}

.needs:has([aria-pressed="true"]) .finding { font-weight: 600; color: var(--foreground); }

@media (width < 36rem) {
  .needs { order: 1; flex-basis: 100%; }
  b { line-height: 1.6rem; }
  small { font-size: 0.62rem; }
}
