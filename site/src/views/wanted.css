.needs { flex: auto; min-width: 9rem; }
.several { order: 1; flex-basis: 100%; }

.wanted {
  position: relative;
  display: flex;
  gap: 2px;
  overflow: auto hidden;
  margin: 0;
  padding: 0;
  list-style: none;
  scrollbar-width: thin;
}

/* A sound gives up some width before the row scrolls, but is never narrower than its example. */
li { width: var(--tile-width); margin: 0; }
.several li { flex: none; }
li + .opening { margin-left: 0.6rem; }
button { display: block; width: 100%; text-align: center; outline-offset: -2px; }
small { display: block; padding-inline: 1px; font-size: 0.7rem; white-space: nowrap; }

b {
  display: block;
  min-width: 1.8rem;
  border: 1.5px dashed var(--input);
  border-radius: 0.3rem;
  font: bold 1rem/2.1rem var(--font-typed);
}

button:hover b { border-color: var(--foreground); }
.matched b { border-color: transparent; color: var(--paper); background: var(--green); }

/* It has the same ring as the tiles that have it. */
[aria-pressed="true"] b { border: 1.5px solid; border-radius: 50%; box-shadow: inset 0 0 0 1px; }

.tally {
  contain: inline-size;
  overflow: hidden;
  margin: 0.15rem 0 0;
  font-size: 0.75rem;
  line-height: 1.25;
  text-overflow: ellipsis;
  white-space: nowrap;
  color: var(--muted-foreground);
}

.needs:has([aria-pressed="true"]) .tally { font-weight: 600; color: var(--foreground); }

@media (width < 36rem) {
  .needs { order: 1; flex-basis: 100%; }
  b { line-height: 1.6rem; }
  small { font-size: 0.62rem; }
}
