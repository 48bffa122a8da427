.stage {
  position: sticky;
  top: 0;
  display: grid;
  grid-template: minmax(22rem, 1fr) auto / minmax(0, 1fr);
  height: 100dvh;
  overflow-y: auto;
  color: #fff8ec;
  background: radial-gradient(circle at 50% 50%, #1f6a62, #0e3836 75%);
}

.scene { display: grid; grid-template: auto auto minmax(0, 1fr) / minmax(0, 1fr); }

h1 {
  margin: 1.25rem 1.5rem 1rem;
  font: bold 1.25rem/1.1 var(--font-heading);
}

h1 em { display: block; font-size: 2.15rem; color: var(--gold); }

.bubble {
  position: relative;
  display: grid;
  place-content: center;
  min-height: 6.25rem;
  margin: 0 1.5rem 0.5rem;
  padding: 0.5rem 1rem;
  border-radius: 1.25rem;
  font: bold 1rem/1.25 var(--font-heading);
  text-align: center;
  color: var(--ink);
  background: #fff8ec;
}

.bubble p { margin: 0; text-transform: uppercase; text-wrap: balance; }
.brief { font-size: 1.4em; }
.outcry { font-size: 2.2em; color: #c22b2b; rotate: -5deg; }

.bubble .spliced {
  --tile-width: 1.4rem;
  --tile-height: 2.2rem;
  justify-content: center;
  gap: 0.3rem;
  max-height: 4.7rem;
  overflow: hidden;
  scroll-snap-type: y mandatory;
  text-transform: none;
}

.spliced, .run { display: flex; flex-wrap: wrap; }

/* The lit tile is the only place to snap to, so the rows follow it and the page stays still. */
.spliced :global(.sounding) { scroll-snap-align: start; }

.bubble::after {
  content: "";
  position: absolute;
  top: calc(100% - 1px);
  right: 14%;
  width: 1.75rem;
  height: 1.5rem;
  background: inherit;
  clip-path: polygon(20% 0, 100% 0, 0 100%);
}

.dock { min-height: 0; overflow: hidden; }

.papers {
  margin: 0 1.25rem 1.25rem;
  border-radius: 0.3rem;
  font-family: var(--font-typed);
  color: var(--foreground);
  background: var(--paper);
  box-shadow: 0 4px 14px #0005;
}

.fold { display: none; }

/* In a narrow window the parrot sits above the desk, and an open case's record goes below it. */
@media (width < 56rem) {
  .stage { display: contents; }
  .scene { grid-template: auto 1fr / 8.5rem minmax(0, 1fr); background: inherit; }
  .dock { grid-area: 1 / 1 / 3; }
  .papers { order: 1; margin-inline: 0.75rem; }
  .folding { order: 0; margin: 0; border-radius: 0; box-shadow: 0 1px var(--border); }
  .folding:not(.unfolded) .sheets { display: none; }

  .fold {
    display: flex;
    align-items: center;
    justify-content: space-between;
    width: 100%;
    padding: 0.5rem 1rem;
    font: bold 0.8rem var(--font-typed);
    outline-offset: -2px;
  }

  h1 { margin: 0.6rem 0.5rem 0.4rem; font-size: 0.9rem; }
  h1 em { font-size: 1.3rem; }

  .bubble {
    min-height: 5.25rem;
    margin: 0 0.75rem 0.6rem 0.5rem;
    padding: 0.25rem 0.5rem;
    font-size: 0.75rem;
  }

  .bubble::after {
    top: 1.1rem;
    right: calc(100% - 1px);
    width: 1rem;
    height: 1rem;
    clip-path: polygon(0 0, 100% 0, 100% 100%);
  }
}

/* The bubble has room for the longest denial, so that the desk doesn't move when a line ends. */
@media (width < 22rem) {
  .bubble { min-height: 6.25rem; }
}
